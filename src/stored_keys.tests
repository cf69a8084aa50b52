// Storing keys with one layout, and reading them back with another.
import random
import ./classification { Classification }
import ./keys { Key }
import ./layout { Layout }
import ./samples { Shape, Tree, any_codes, any_tree, any_trees, layout_of, strs }

const north: (Str, Str) = ("North", "")
const highfell: (Str, Str) = ("Highfell", "North")
const lakeside: (Str, Str) = ("Lakeside", "North")
const eastmoor: (Str, Str) = ("Eastmoor", "North")
const capital: (Str, Str) = ("Capital", "")

// Its words are 4 for North, 5 for Highfell, 6 for Lakeside and 8 for Capital.
const original: List<(Str, Str)> = [north, highfell, lakeside, capital]

fn places(rows: [(Str, Str)]) -> Layout {
  Layout([Classification("place", ["province", "district"], rows)])
}

test "a stored key is refused once a district has been added" {
  revised = places([north, eastmoor, highfell, lakeside, capital])
  expect revised.key_from_bits(places(original).key(["Highfell"]).bits()) is none
}

test "a stored key is refused once the provinces have been reordered" {
  revised = places([capital, north, highfell, lakeside])
  expect revised.key_from_bits(places(original).key(["North"]).bits()) is none
}

// What can happen to the trees between storing a key and reading it.
type Revision =
  | shuffle_rows
  | move_row
  | add_category
  | drop_category
  | change_code
  | change_parent
  | add_level
  | rename_tree
  | shuffle_trees
  | add_tree

fn revised(edit rng: random.Rng, take trees: List<Tree>, revision: Revision) -> List<Tree> {
  at = rng.below(trees.size)
  match revision {
    :add_level => trees[at].depth += 1
    :rename_tree => trees[at].name += "2"
    :shuffle_trees => rng.shuffle(edit trees)
    :add_tree => trees.insert(rng.below(trees.size + 1), any_tree(edit rng, "new"))
    else => trees[at].parents = revised_rows(edit rng, trees[at], revision)
  }

  trees
}

fn revised_rows(edit rng: random.Rng, tree: Tree, revision: Revision) -> Map<Text, Text> {
  var rows = tree.parents.map((code, parent) => (code, parent))
  if rows.is_empty() { return Map() }

  // The row that's changed has no children, and any row's parent has room for it.
  parents = Set.of(tree.parents.values())
  leaves = tree.parents.keys().filter(code => not parents.has(code))
  leaf = leaves[rng.below(leaves.size)]
  at = rows.find_where(row => row.0 == leaf) else panic("a leaf has a row")
  other = rng.below(rows.size)
  match revision {
    :shuffle_rows => rng.shuffle(edit rows)
    :move_row => {
      row = rows.remove(at)
      rows.insert(other, row)
    }
    :add_category => rows.insert(other, ("new", tree.parents[leaf]))
    :drop_category => _ = rows.remove(at)
    :change_code => rows[at].0 = "new"
    :change_parent => rows[at].1 = rows[other].1
    else => panic("the revision is of rows")
  }

  Map.of_pairs(rows)
}

// What a key says of its record: the code in each classification, by name.
fn meaning(layout: Layout, key: Key) -> Map<Text, Text> {
  var codes = Map<Text, Text>()
  for at, code in layout.codes(key) { codes[layout.axes[at].tree.name] = code }
  codes
}

test "however the trees are revised, a stored key is read as its own codes or refused" (seed: u32) {
  var rng = random.new(seed)
  trees = any_trees(edit rng, each(Shape.small, :wide_tree))
  (writer, reader) = (layout_of(trees), layout_of(revised(edit rng, trees, each(Revision.all))))
  for _ in 0..10 {
    key = writer.key(strs(any_codes(edit rng, trees)))
    if reader.key_from_bits(key.bits()) is some(found) {
      expect meaning(reader, found) == meaning(writer, key)
    }
  }
}

test "a layout that's made again from the same trees reads every stored key" (seed: u32) {
  var rng = random.new(seed)
  trees = any_trees(edit rng, each(Shape.all))
  (writer, reader) = (layout_of(trees), layout_of(trees))
  for _ in 0..10 {
    key = writer.key(strs(any_codes(edit rng, trees)))
    expect reader.key_from_bits(key.bits()) == key
  }
}
