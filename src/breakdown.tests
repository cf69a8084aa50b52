import random
import ./classification { Classification }
import ./cube { Cube }
import ./layout { ForeignKey }
import ./samples {
  Shape, any_codes, any_grains, any_table, any_trees, grain_at, layout_of, small_table, strs,
}
import ./tally { Tally }

// Each child's amount, and then the unspecified share's and the parent's.
fn summary(split: Breakdown) -> Text {
  children = split.children.map(child => "{child.code} {child.total.amount} + ").join("")
  "{children}{split.unspecified.amount} = {split.parent.amount}"
}

test "a breakdown has every child, and the share that was coded no further" {
  finest = small_table([("N1", "Tea", 1), ("N", "Rice", 2), ("Capital", "Farm", 4), ("", "", 8)])
  layout = finest.layout
  var cube = Cube(finest)
  country = cube.breakdown(layout.grain([]), Key.blank(), "place")
  expect summary(country) == "N 3 + S 0 + Capital 4 + 8 = 15"

  north = cube.breakdown(country.grain, country.children[0].key, "place")
  expect summary(north) == "N1 1 + N2 0 + 2 = 3"
  expect summary(cube.breakdown(country.grain, country.children[2].key, "place"))
    == "Capital 4 + 0 = 4"
  expect summary(cube.breakdown(country.grain, Key.blank(), "place")) == "8 = 8"
  expect summary(cube.breakdown(north.grain, layout.key(["N", ""]), "industry"))
    == "Farm 2 + Shop 0 + 0 = 2"

  expect cube.breakdown(north.grain, Key.blank(), "place") fails GrainError.no_finer_level
  expect cube.breakdown(north.grain, Key.blank(), "age") fails LookupError.unknown_classification(
    "age"
  )
  expect cube.breakdown(north.grain, Key { word: 0x10 }, "industry") fails ForeignKey { .. }
  expect cube.breakdown(Grain { mask: 0x80 }, Key.blank(), "place") fails GrainError.foreign
}

test "a cube of provinces breaks the country down, but refuses a province as too fine" {
  rows = [("North", ""), ("A", "North"), ("B", "North"), ("Capital", "")]
  layout = Layout([Classification("place", ["province", "district"], rows)])
  var tally = Tally(layout)
  for (place, records) in [("A", 1), ("B", 5), ("Capital", 4)] {
    for _ in 0..records { tally.add(layout.key([place]), 10) }
  }

  provinces = layout.grain([("place", "province")])
  var cube = Cube(tally.finish().coarsened(provinces))
  expect summary(cube.breakdown(layout.grain([]), Key.blank(), "place"))
    == "North 60 + Capital 40 + 0 = 100"
  expect cube.breakdown(provinces, layout.key(["North"]), "place") fails GrainError.too_fine
}

test "at every level, the children and the unspecified share add up to their parent" (seed: u32) {
  var rng = random.new(seed)
  shape = each(Shape.all)
  trees = any_trees(edit rng, shape)
  finest = any_table(edit rng, trees)
  var cube = Cube(finest)
  for parents in cube.tables(any_grains(edit rng, finest.layout, shape)) {
    for tree in trees {
      for cell in parents.cells {
        split = cube.breakdown(parents.grain, cell.key, tree.name) catch GrainError.no_finer_level {
          span = finest.layout.code(tree.name, "").span
          expect parents.grain.mask & span == span
          break
        }

        var sum = split.unspecified
        for child in split.children { sum = sum.plus(child.total) }
        expect sum == cell.total() and split.parent == cell.total()
      }
    }
  }
}

test "a breakdown lists the tree's children in order, with the totals of their records" (
  seed: u32,
) {
  var rng = random.new(seed)
  trees = any_trees(edit rng, each(Shape.all))
  layout = layout_of(trees)
  records = List.filled_by(60, _ => (any_codes(edit rng, trees), rng.between(-99, 99)))
  var tally = Tally(layout)
  for (codes, amount) in records { tally.add(layout.key(strs(codes)), amount) }

  var cube = Cube(tally.finish())
  axis = rng.below(trees.size)
  tree = trees[axis]
  depth = rng.below(tree.depth + 1)
  grain = grain_at(layout, List.filled_by(trees.size, at => if at == axis { depth } else { 0 }))
  var totals = Map<Text, Total>()
  for (codes, amount) in records {
    edit total = totals.get_or_insert(tree.ancestor(codes[axis], depth + 1), Total {})
    total = Total { records: total.records + 1, amount: total.amount + amount }
  }

  for (codes, _) in records[..5] {
    split = cube.breakdown(
      grain,
      layout.key(strs(codes)),
      tree.name,
    ) catch GrainError.no_finer_level {
      break
    }

    parent = tree.ancestor(codes[axis], depth)
    children = tree.parents.keys().filter(code => tree.parents[code] == parent)
    is_unspecified = depth > 0 and parent == tree.ancestor(parent, depth - 1)
    listed: List<Text> = if children.is_empty() {
      [parent]
    } else if is_unspecified {
      []
    } else {
      children
    }

    expect split.children.map(child => (child.code, child.total))
      == listed.map(code => (code, totals.get(code) else Total {}))
    expect split.unspecified
      == if children.is_empty() { Total {} } else { totals.get(parent) else Total {} }
  }
}

test "a breakdown doesn't depend on those before it" (seed: u32) {
  var rng = random.new(seed)
  trees = any_trees(edit rng, each(Shape.all))
  finest = any_table(edit rng, trees)
  var cube = Cube(finest)
  for _ in 0..8 {
    grain = grain_at(finest.layout, trees.map(tree => rng.below(tree.depth + 1)))
    name = trees[rng.below(trees.size)].name
    for _ in 0..8 {
      key = finest.layout.key(strs(any_codes(edit rng, trees)))
      split = cube.breakdown(grain, key, name) catch GrainError.no_finer_level { break }
      var fresh = Cube(finest)
      expect split == fresh.breakdown(grain, key, name)
      expect split.parent == cube.table(grain).total(key)
      for child in split.children {
        expect child.total == cube.table(split.grain).total(child.key)
      }
    }
  }
}
