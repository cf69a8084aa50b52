// Classifications that several modules' tests share.
import random
import ./cells { Record }
import ./classification { Classification }
import ./keys { Grain }
import ./layout { Layout }
import ./plain { any_amount }
import ./tables { Table }
import ./tally { Tally }

// Place is uneven, as Capital has no districts. The fields are 2 + 2 bits, and then 2 + 2.
pub fn small_layout() -> Layout {
  places = [("N", ""), ("N1", "N"), ("N2", "N"), ("S", ""), ("S1", "S"), ("Capital", "")]
  trades = [("Farm", ""), ("Rice", "Farm"), ("Tea", "Farm"), ("Shop", ""), ("Books", "Shop")]
  Layout([
    Classification("place", ["province", "district"], places),
    Classification("industry", ["sector", "trade"], trades),
  ])
}

// One category at each level, so one bit for each. The codes are "1", "2" and so on.
pub fn chain(name: Str, depth: Size) -> Classification {
  codes = List.filled_by(depth + 1, at => if at == 0 { "" } else { "{at}" })
  rows = List.filled_by(depth, at => (codes[at + 1][..], codes[at][..]))
  Classification(name, rows.map(((code, _)) => code), rows)
}

// A generated classification as its user would describe it, for models that never look at a key.
pub data Tree { name: Text, depth: Size, parents: Map<Text, Text> }

// An uneven tree of up to three levels, whose rows are shuffled. Level i is named "{i}", from 1.
pub fn any_tree(edit rng: random.Rng, name: Str) -> Tree {
  depth = rng.below(4)
  var rows = List<(Text, Text)>(), above: List<Text> = [""]
  for _ in 0..depth {
    for parent in above.take() {
      for child in 0..rng.below(5) {
        rows.push(("{parent}.{child}", parent))
        above.push("{parent}.{child}")
      }
    }
  }

  rng.shuffle(edit rows)
  Tree { name, depth, parents: Map.of_pairs(rows) }
}

// An uneven tree that takes exactly so many bits, and up to `widest` of them at each level. One of
// a level's families is as large as its field allows, or else just large enough to need it.
pub fn any_tree_of(edit rng: random.Rng, name: Str, bits: Size, widest: Size) -> Tree {
  var rows = List<(Text, Text)>(), above: List<Text> = [""], left = bits, depth: Size = 0
  while left > 0 {
    width = min(if rng.chance(0.5) { widest } else { rng.between(1, widest) }, left)
    largest = if rng.chance(0.5) { (1 << width) - 1 } else { 1 << (width - 1) }
    rng.shuffle(edit above)
    parents = above.take()
    for at, parent in parents.first_items(3) {
      for _ in 0..(if at == 0 { largest } else { rng.below(min(largest, 4) + 1) }) {
        // Both short codes and long ones.
        code = if rng.chance(0.9) { "{rows.size}" } else { "category {rows.size}" }
        rows.push((code, parent))
        above.push(code)
      }
    }

    (left, depth) = (left - width, depth + 1)
  }

  rng.shuffle(edit rows)
  Tree { name, depth, parents: Map.of_pairs(rows) }
}

// Up to six trees that take exactly so many bits between them.
pub fn any_trees_of(edit rng: random.Rng, bits: Size) -> List<Tree> {
  cuts = (List.filled_by(rng.below(6), _ => rng.below(bits + 1)) + [0, bits]).sorted()
  List.filled_by(cuts.size - 1, at => any_tree_of(edit rng, "{at}", cuts[at + 1] - cuts[at], 5))
}

pub type Shape =
  | small
  // One parent has hundreds of children.
  | large_family
  // One classification has too many bits to be numbered whole.
  | wide_tree
  // A key takes all of the word, or nearly.
  | full_word

pub fn any_trees(edit rng: random.Rng, shape: Shape) -> List<Tree> {
  var trees =
    ["place", "industry", "age"][..rng.between(1, 3)].map(name => any_tree(edit rng, name))
  at = rng.below(trees.size)
  extra_bits = rng.below(8)
  match shape {
    :small => {}
    :large_family => trees[at] = any_tree_of(edit rng, "large", 9 + extra_bits, 9)
    :wide_tree => trees[at] = any_tree_of(edit rng, "wide", 21 + 2 * extra_bits, 4)
    :full_word => trees = any_trees_of(edit rng, min(61 + extra_bits, 64))
  }

  trees
}

// All of a small layout's grains, or a few of a larger one's, each of which covers those before it.
pub fn any_grains(edit rng: random.Rng, layout: Layout, shape: Shape) -> List<Grain> {
  if shape is :small { return layout.grains() }
  var mask: u64 = 0
  List.filled_by(3, _ => {
    mask |= grain_at(layout, layout.axes.map(axis => rng.below(axis.tree.levels.size + 1))).mask
    Grain { mask }
  })
}

// A code at any level, or the blank one, from each tree.
pub fn any_codes(edit rng: random.Rng, trees: [Tree]) -> List<Text> {
  trees.map(tree => tree.parents.keys().get(rng.below(tree.parents.size + 1)) else "")
}

// The code itself if it's no deeper than that.
pub fn Tree.ancestor(self, code: Str, depth: Size) -> Text {
  var path = List<Text>(), at: Text = code
  while at != "" {
    path.insert(0, at)
    at = @parents[at]
  }

  path.first_items(depth).last() else ""
}

pub fn layout_of(trees: [Tree]) -> Layout {
  Layout(trees.map(tree => {
    levels = List.filled_by(tree.depth, at => "{at + 1}")
    var rows = List<(Str, Str)>()
    for code, parent in tree.parents { rows.push((code, parent)) }
    Classification(tree.name, strs(levels), rows)
  }))
}

// The grain that keeps so many levels of each classification.
pub fn grain_at(layout: Layout, depths: [Int]) -> Grain {
  var levels = List<(Str, Str)>()
  for at, axis in layout.axes {
    if depths[at] > 0 {
      levels.push((axis.tree.name, axis.tree.levels[depths[at] - 1]))
    }
  }

  layout.grain(levels)
}

pub fn strs(texts: [Text]) -> List<Str> {
  var borrowed = List<Str>()
  for text in texts { borrowed.push(text) }
  borrowed
}

// The finest table of some records in the small layout: a place, an industry and an amount.
pub fn small_table(records: [(Str, Str, Int)]) -> Table {
  layout = small_layout()
  var tally = Tally(layout)
  for (place, industry, amount) in records { tally.add(layout.key([place, industry]), amount) }
  tally.finish()
}

// The finest table of up to 200 records, many of which are partly coded.
pub fn any_table(edit rng: random.Rng, trees: [Tree]) -> Table {
  layout = layout_of(trees)
  var tally = Tally(layout)
  for _ in 0..rng.below(200) {
    tally.add(layout.key(strs(any_codes(edit rng, trees))), rng.between(-1000, 1000))
  }

  tally.finish()
}

// Records of the trees' layout, with amounts of every size.
pub fn any_coded_records(edit rng: random.Rng, trees: [Tree], count: Size) -> List<Record> {
  layout = layout_of(trees)
  List.filled_by(count, _ => Record {
    key: layout.key(strs(any_codes(edit rng, trees))),
    amount: any_amount(edit rng),
  })
}

// One level of so many categories. The codes are "1", "2" and so on.
pub fn flat(name: Str, count: Size) -> Classification {
  codes = List.filled_by(count, at => "{at + 1}")
  Classification(name, ["1"], List.filled_by(count, at => (codes[at][..], "")))
}
