import xxh { xxh64 }

// All that a checksum may depend on: each classification's name, and then its rows by parent.
type Outline = List<(Text, List<(Text, Text)>)>

fn outline(name: Str, rows: [(Str, Str)]) -> Outline {
  [(name, rows.sorted_by(row => row.1).map(((code, parent)) => ("{code}", "{parent}")))]
}

// Every tree of up to `most` rows with these codes, in every order.
fn all_rows(codes: [Str], most: Size) -> List<List<(Str, Str)>> {
  var all: List<List<(Str, Str)>> = [[]], start = 0
  for _ in 0..most {
    shorter = copy all[start..]
    start = all.size
    for rows in shorter {
      for code in codes.filter(code => rows.all(row => row.0 != code)) {
        for parent in codes + [""] { all.push(rows + [(code, parent)]) }
      }
    }
  }

  all.filter(rows => (tree("", rows) catch _ { none }) is not none)
}

fn tree(name: Str, rows: [(Str, Str)]) -> Classification {
  Classification(name, ["1", "2", "3", "4"], rows)
}

// Whether the same outline always has the same checksum, and no other outline has it.
fn are_one_to_one(pairs: [(Outline, u64)]) -> Bool {
  count = Set.of(pairs).size
  Set.of(pairs.map(pair => pair.0)).size == count
    and Set.of(pairs.map(pair => pair.1)).size == count
}

// These could run together, or be taken for a count.
const odd_codes: List<Str> = ["1", "11", "\u{1}", "\u{0}"]

test "any two trees of up to four rows have the same checksum exactly if they're the same" {
  pairs = all_rows(odd_codes, 4).map(rows => (outline("a", rows), checksum_of([tree("a", rows)])))
  expect pairs.size == 1 + 4 + 36 + 384 + 3000
  expect are_one_to_one(pairs)
}

test "lists of up to two small trees have the same checksum exactly if they're the same" {
  var singles = List<(Outline, Classification)>()
  for name in ["", "1", "11"] {
    for rows in all_rows(odd_codes[..3], 2) {
      singles.push((outline(name, rows), tree(name, rows)))
    }
  }

  var pairs: List<(Outline, u64)> = [([], checksum_of([]))]
  for a in singles {
    pairs.push((a.0, checksum_of([a.1])))
    for b in singles { pairs.push((a.0 + b.0, checksum_of([a.1, b.1]))) }
  }

  expect are_one_to_one(pairs)
}

// Users have stored checksums, so this test can never change.
test "a checksum is the XXH64 of each name, and each node's code and count of children" {
  parts: List<(Str, Int?)> = [
    ("é", none),
    ("", 2),
    ("B", 1),
    ("A", 0),
    ("B1", 0),
    ("empty", none),
    ("", 0),
  ]
  var bytes = List<u8>()
  for (text, children) in parts {
    bytes.put_le64(u64(text.size))
    bytes.extend(text)
    if children is some(count) { bytes.put_le64(u64(count)) }
  }

  trees = [tree("é", [("B1", "B"), ("B", ""), ("A", "")]), tree("empty", [])]
  expect checksum_of(trees) == xxh64(bytes)
}
