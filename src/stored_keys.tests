// Storing keys with one layout, and reading them back with another.
import random
import ./classification { Classification }
import ./keys { Key }
import ./layout { Layout, OtherClassifications }
import ./samples { Shape, Tree, any_codes, any_tree, any_trees, layout_of, strs }

const north: (Str, Str) = ("North", "")
const highfell: (Str, Str) = ("Highfell", "North")
const lakeside: (Str, Str) = ("Lakeside", "North")
const eastmoor: (Str, Str) = ("Eastmoor", "North")
const capital: (Str, Str) = ("Capital", "")

// Its words are 4 for North, 5 for Highfell, 6 for Lakeside and 8 for Capital.
const original: List<(Str, Str)> = [north, highfell, lakeside, capital]

fn places(rows: [(Str, Str)]) -> Layout {
  Layout([Classification("place", ["province", "district"], rows)])
}

// Reads a word that was stored with the original places' checksum.
fn read_with(layout: Layout, word: u64) -> Key? {
  layout.key_from_bits(word, places(original).checksum)
}

fn code_of(layout: Layout, key: Key?) -> Text {
  layout.codes(key else panic("the word names a category"))[0]
}

test "a checksum that an earlier run or version stored still reads its keys" {
  // Users have stored this, so it can never change. It was worked out apart from this package.
  stored: u64 = 0x959d_2e86_bb06_17b4
  layout = places(original)
  expect layout.checksum == stored
  expect [0, 4, 5, 6, 8].map(word => code_of(layout, layout.key_from_bits(u64(word), stored)))
    == ["", "North", "Highfell", "Lakeside", "Capital"]
  expect layout.key_from_bits(each(7, 9, 16), stored) is none
}

test "a stored key is read whatever the levels are, and however the families are interleaved" {
  rows = [highfell, north, capital, lakeside]
  layout = Layout([Classification("place", ["region", "town", "ward"], rows)])
  expect layout.checksum == places(original).checksum
  expect code_of(layout, read_with(layout, 6)) == "Lakeside"
}

test "a stored key is refused once a district has been added, whatever its word" {
  word: u64 = each(5, 8, 16)
  first = places([north, eastmoor, highfell, lakeside, capital])
  last = places([north, highfell, lakeside, eastmoor, capital])
  expect read_with(first, word) fails OtherClassifications { .. }
  expect read_with(last, word) fails OtherClassifications { .. }
}

test "a stored key is refused once the provinces have been reordered" {
  layout = places([capital, north, highfell, lakeside])
  expect read_with(layout, 4) fails OtherClassifications { .. }
}

test "a stored key is refused once a district has another parent" {
  layout = places([north, highfell, ("Lakeside", "Capital"), capital])
  expect read_with(layout, 5) fails OtherClassifications { .. }
}

test "a stored key is refused once the classifications have been reordered" {
  home = Classification("home", ["province", "district"], original)
  work = Classification("work", ["province", "district"], original)
  (writer, reader) = (Layout([home, work]), Layout([work, home]))
  expect writer.key(["Highfell", "Capital"]).bits() == 88
  expect reader.key_from_bits(88, writer.checksum) fails OtherClassifications {
    stored: writer.checksum,
    expected: reader.checksum,
  }
}

test "a refusal says that the key was stored under other classifications" {
  expect "{OtherClassifications { stored: 0xab, expected: 0xcd }}"
    == "the key was stored under other classifications, "
      + "with the checksum 00000000000000ab and not 00000000000000cd"
}

test "codes don't run together in a checksum" {
  a = Layout([Classification("age", ["year"], [("1", ""), ("23", "")])])
  b = Layout([Classification("age", ["year"], [("12", ""), ("3", "")])])
  expect a.checksum != b.checksum
}

test "a key is carried over to revised trees by its codes" {
  (before, after) = (places(original), places([north, eastmoor, highfell, lakeside, capital]))
  codes = before.codes(read_with(before, 5) else panic("5 names a category"))
  expect codes == ["Highfell"] and after.key(codes).bits() == 6
  expect code_of(after, after.key_from_bits(6, after.checksum)) == "Highfell"
}

// What can happen to the trees between storing a key and reading it.
type Revision =
  | shuffle_rows
  | move_row
  | add_category
  | drop_category
  | change_code
  | change_parent
  | add_level
  | rename_tree
  | shuffle_trees
  | add_tree

fn revised(edit rng: random.Rng, take trees: List<Tree>, revision: Revision) -> List<Tree> {
  at = rng.below(trees.size)
  match revision {
    :add_level => trees[at].depth += 1
    :rename_tree => trees[at].name += "2"
    :shuffle_trees => rng.shuffle(edit trees)
    :add_tree => trees.insert(rng.below(trees.size + 1), any_tree(edit rng, "new"))
    else => trees[at].parents = revised_rows(edit rng, trees[at], revision)
  }

  trees
}

fn revised_rows(edit rng: random.Rng, tree: Tree, revision: Revision) -> Map<Text, Text> {
  var rows = tree.parents.map((code, parent) => (code, parent))
  if rows.is_empty() { return Map() }

  // The row that's changed has no children, and any row's parent has room for it.
  parents = Set.of(tree.parents.values())
  leaves = tree.parents.keys().filter(code => not parents.has(code))
  leaf = leaves[rng.below(leaves.size)]
  at = rows.find_where(row => row.0 == leaf) else panic("a leaf has a row")
  other = rng.below(rows.size)
  match revision {
    :shuffle_rows => rng.shuffle(edit rows)
    :move_row => {
      row = rows.remove(at)
      rows.insert(other, row)
    }
    :add_category => rows.insert(other, ("new", tree.parents[leaf]))
    :drop_category => _ = rows.remove(at)
    :change_code => rows[at].0 = "new"
    :change_parent => rows[at].1 = rows[other].1
    else => panic("the revision is of rows")
  }

  Map.of_pairs(rows)
}

// What a key says of its record: the code in each classification, by name.
fn meaning(layout: Layout, key: Key) -> Map<Text, Text> {
  var codes = Map<Text, Text>()
  for at, code in layout.codes(key) { codes[layout.axes[at].tree.name] = code }
  codes
}

test "however the trees are revised, a stored key is read as its own codes or refused" (seed: u32) {
  var rng = random.new(seed)
  trees = any_trees(edit rng, each(Shape.small, :wide_tree))
  (writer, reader) = (layout_of(trees), layout_of(revised(edit rng, trees, each(Revision.all))))
  for _ in 0..10 {
    key = writer.key(strs(any_codes(edit rng, trees)))
    found = reader.key_from_bits(key.bits(), writer.checksum) catch OtherClassifications(_) { none }
    if found is some(read_back) { expect meaning(reader, read_back) == meaning(writer, key) }
  }
}

test "a layout that's made again from the same trees reads every stored key" (seed: u32) {
  var rng = random.new(seed)
  trees = any_trees(edit rng, each(Shape.all))
  (writer, reader) = (layout_of(trees), layout_of(trees))
  for _ in 0..10 {
    key = writer.key(strs(any_codes(edit rng, trees)))
    expect reader.key_from_bits(key.bits(), writer.checksum) == key
  }
}

// All that a checksum may depend on: each classification's name, and each parent's children.
fn families(trees: [Tree]) -> List<(Text, Map<Text, List<Text>>)> {
  trees.map(tree => (tree.name, tree.parents.keys().group_by(code => tree.parents[code])))
}

test "a revision changes the checksum exactly if it changes the names or the families" (seed: u32) {
  var rng = random.new(seed)
  before = any_trees(edit rng, each(Shape.small, :wide_tree))
  after = revised(edit rng, before, each(Revision.all))
  (writer, reader) = (layout_of(before), layout_of(after))
  is_same = families(before) == families(after)
  expect (writer.checksum == reader.checksum) == is_same

  key = writer.key(strs(any_codes(edit rng, before)))
  if is_same {
    expect reader.key_from_bits(key.bits(), writer.checksum) == key
  } else {
    expect reader.key_from_bits(key.bits(), writer.checksum) fails OtherClassifications { .. }
  }
}
