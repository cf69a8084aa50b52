import random
import sim
import ./cells { Total }
import ./classification { Classification }
import ./layout { Layout }
import ./samples {
  Shape, any_codes, any_grains, any_table, any_trees, chain, grain_at, layout_of, small_table, strs,
}
import ./tally { Tally }

test "a table comes from the finer one with the fewest cells, and not the fewest bits" {
  finest = small_table([("N1", "Tea", 1), ("N1", "Books", 2), ("N2", "Tea", 4), ("N1", "", 8)])
  layout = finest.layout
  districts = layout.grain([("place", "district")])
  sectors = layout.grain([("industry", "sector")])
  var cube = Cube(finest)
  expect cube.source_for(layout.grain([]))?.grain == layout.finest()

  expect cube.table(sectors).cells.size == 3 and cube.table(districts).cells.size == 2
  expect cube.source_for(layout.grain([]))?.grain == districts
  expect cube.source_for(layout.grain([("industry", "trade")]))?.grain == layout.finest()
}

test "several tables are built once each, the finest first, and returned as asked" {
  finest = small_table([("N1", "Tea", 1)])
  layout = finest.layout
  provinces = layout.grain([("place", "province")])
  districts = layout.grain([("place", "district")])
  asked = [layout.grain([]), provinces, districts, provinces]
  var cube = Cube(finest)
  expect cube.tables(asked).map(each => each.grain) == asked
  expect cube.computed.map(each => each.grain) == [layout.finest(), districts, provinces, asked[0]]
}

test "a cube has nothing finer than the table that it was made from" {
  finest = small_table([("N1", "Tea", 1)])
  var cube = Cube(finest.coarsened(finest.layout.grain([("place", "province")])))
  expect cube.table(finest.grain) fails :too_fine
}

test "a grain from a wider layout is refused as foreign, and not as the end of a tree" {
  var cube = Cube(small_table([("N1", "Tea", 1)]))
  wider = Layout([chain("place", 9)]).finest()
  expect cube.breakdown(wider, Key.blank(), "place") fails GrainError.foreign
  expect cube.table(wider) fails :foreign
  expect cube.tables([wider]) fails :foreign
}

test "tables that are asked for in any order agree with adding up by code" (seed: u32) {
  var rng = random.new(seed)
  trees = any_trees(edit rng, each(Shape.all))
  layout = layout_of(trees)
  records = List.filled_by(rng.below(60), _ => (any_codes(edit rng, trees), rng.between(-99, 99)))
  var tally = Tally(layout)
  for (codes, amount) in records { tally.add(layout.key(strs(codes)), amount) }

  var cube = Cube(tally.finish())
  for _ in 0..8 {
    depths = trees.map(tree => rng.below(tree.depth + 1))
    var expected = Map<List<Text>, Total>()
    for (codes, amount) in records {
      ancestors = List.filled_by(trees.size, at => trees[at].ancestor(codes[at], depths[at]))
      edit total = expected.get_or_insert(ancestors, Total {})
      total = Total { records: total.records + 1, amount: total.amount + amount }
    }

    built = cube.table(grain_at(layout, depths))
    expect built.cells.size == expected.size
    for codes, total in expected { expect built.total(layout.key(strs(codes))) == total }
  }
}

// Two trees of ten categories with ten children each. Every name and code is padded to this size.
fn padded_layout(size: Size) -> Layout {
  codes = List.filled_by(110, at => "{at}".pad_start(size))
  rows = List.filled_by(110, at => (codes[at][..], if at < 10 { "" } else { codes[at % 10][..] }))
  names = ["a", "b"].map(name => name.pad_start(size))
  Layout(names.map(name => Classification(name, strs(names), rows)))
}

// The bytes that it takes to pack, tally and roll up a record for each pair of codes.
fn bytes_to_total(layout: Layout) -> Int {
  nodes = layout.axes[0].tree.nodes
  var tally: Tally? = Tally(layout)
  sim.bytes_allocated(() => {
    var own = tally.take() else panic("it's only taken once")
    for a in nodes {
      for b in nodes { own.add(layout.key([a.code[..], b.code]), 1) }
    }

    var cube = Cube(own.finish())
    _ = cube.tables(layout.grains())
  })
}

test "totalling copies no code or name, as it takes the same memory however long they are" {
  expect bytes_to_total(padded_layout(200)) == bytes_to_total(padded_layout(3))
}
