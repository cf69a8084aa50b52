import random
import ./classification { Classification }
import ./layout { Layout }

fn nodes_of(codes: [Text]) -> List<Node> { codes.map(code => Node { code, depth: 1 }) }

// Codes of every size that differ in few bytes, or only in how many zero bytes they end with.
fn any_code(edit rng: random.Rng) -> Text {
  List.filled_by(rng.below(20), _ => ["\0", "\0", "a", "é"][rng.below(4)]).join("")
}

// Every tree starts with its root.
fn any_code_list(edit rng: random.Rng) -> List<Text> {
  var codes: List<Text> = [""]
  for _ in 0..rng.below(100) { codes.push_unique(any_code(edit rng)) }
  codes
}

fn layout_with_codes(codes: [Text]) -> Layout {
  rows = List.filled_by(codes.size - 1, at => (codes[at + 1][..], ""))
  Layout([Classification("a", ["level"], rows)])
}

// Its word has so few bits that it can only reach a few slots. If those are taken, its whole bucket
// is left out.
fn is_only_zeros(code: Str) -> Bool { code.size > 0 and code.bytes.all(byte => byte == 0) }

test "it finds what a search of the codes does" (seed: u32) {
  var rng = random.new(seed)
  has_zeros = each(false, true)
  codes = any_code_list(edit rng).filter(code => has_zeros or not is_only_zeros(code))
  nodes = nodes_of(codes)
  digits = List.filled_by(nodes.size, _ => rng.next())
  index = CodeIndex(nodes, digits)
  for code in codes + List.filled_by(100, _ => any_code(edit rng)) {
    found = index.find(nodes, digits, code)
    expect found == codes.find(code).map(at => digits[at]) or (has_zeros and found is none)
  }

  layout = layout_with_codes(codes)
  for at, code in codes { expect layout.key([code[..]]).bits() == at }
}

test "a code that was left out is still packed" {
  var rng = random.new(522780193)
  codes = any_code_list(edit rng)
  layout = layout_with_codes(codes)
  expect codes.has("\0".repeat(7))
  expect CodeIndex(nodes_of(codes), List.filled(codes.size, u64(0))).find_short("\0".repeat(7))
    is none
  for at, code in codes { expect layout.key([code[..]]).bits() == at }
}

test "long codes with the same word aren't taken for each other" {
  (first, second) = ("district00000001", "KtLRzhulxncx1OVj")
  expect long_word(first) == long_word(second)

  one = nodes_of([first])
  index = CodeIndex(one, [7])
  expect index.find(one, [7], first) == 7
  expect index.find(one, [7], second) is none

  layout = Layout([Classification("a", ["level"], [(first, ""), (second, "")])])
  expect layout.key([first]).bits() == 1 and layout.key([second]).bits() == 2
}
