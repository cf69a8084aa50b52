import random
import ./cells { Record }
import ./keys { Key }
import ./plain { any_amount, plain_cells }
import ./samples { Shape, any_coded_records, any_tree_of, any_trees, flat, layout_of }

test "it agrees with the plain version, whatever the size of a piece" (seed: u32) {
  var rng = random.new(seed)
  trees = any_trees(edit rng, each(Shape.all))
  layout = layout_of(trees)
  records = any_coded_records(edit rng, trees, rng.below(400))
  grains = layout.grains()
  for _ in 0..6 {
    coarse = grains[rng.below(grains.size)]
    fine = Grain { mask: coarse.mask | grains[rng.below(grains.size)].mask }
    cells = plain_cells(records, fine.mask)
    expected = plain_cells(records, coarse.mask)
    for piece_size in [1, rng.between(2, 100), default_piece_size] {
      if rolled_up_densely(layout, cells, fine, coarse, piece_size) is some(built) {
        expect built == expected
      }
    }
  }
}

test "a well filled table is rolled up to every grain, and a sparse one is left to the sort" {
  var rng = random.new(1)
  layout = Layout([flat("a", 40), flat("b", 2), flat("c", 20)])
  words = layout.patterns(layout.finest().mask).filter(_ => rng.chance(0.5))
  records = words.map(word => Record { key: Key { word }, amount: any_amount(edit rng) })
  cells = plain_cells(records, u64.max_value())
  for grain in layout.grains() {
    built = rolled_up_densely(layout, cells, layout.finest(), grain, 50)
    expect built == plain_cells(records, grain.mask)
  }

  wide = Layout([flat("a", 1), flat("b", 30), flat("c", 30)])
  one = [Cell { key: Key.blank(), records: 1, amount: 1 }]
  expect rolled_up_densely(wide, one, wide.finest(), wide.grain([("b", "1"), ("c", "1")])) is none
}

test "a classification that's too wide to number whole is still rolled up densely" (seed: u32) {
  var rng = random.new(seed)
  trees = [any_tree_of(edit rng, "a", 40, 5), any_tree_of(edit rng, "b", 24, 4)]
  layout = layout_of(trees)
  records = any_coded_records(edit rng, trees, 400)
  cells = plain_cells(records, u64.max_value())
  grain = Grain { mask: layout.axes[1].span }
  expect Numbering.of(layout, grain.mask, cells.size)?.is_exact == false
  expect rolled_up_densely(layout, cells, layout.finest(), grain)
    == plain_cells(records, grain.mask)
}
