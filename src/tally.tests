import random
import ./cells { Total }
import ./plain { any_mask, any_records, plain_cells }
import ./samples { any_codes, any_trees, chain, layout_of, small_layout, strs }

test "records with the same codes share a cell, and partly coded ones have their own" {
  layout = small_layout()
  var tally = Tally(layout)
  for (place, amount) in [("N1", 5), ("N", 7), ("N1", -5), ("", 1)] {
    tally.add(layout.key([place, "Tea"]), amount)
  }

  finest = tally.finish()
  expect finest.cells.map(cell => layout.codes(cell.key)[0]) == ["", "N", "N1"]
  expect finest.total(layout.key(["N1", "Tea"])) == Total { records: 2, amount: 0 }
  expect finest.total(layout.key(["N", "Tea"])) == Total { records: 1, amount: 7 }
  expect finest.total(layout.key(["N2", "Tea"])) == Total { records: 0, amount: 0 }
}

test "no records give no cells, and no classifications give one" {
  expect Tally(small_layout()).finish().cells.is_empty()

  var tally = Tally(Layout([]))
  tally.add(Key.blank(), 3)
  expect tally.finish().cells == [Cell { key: Key.blank(), records: 1, amount: 3 }]
}

test "a key may fill the word, and a total may go beyond one" {
  layout = Layout([chain("a", 64)])
  var tally = Tally(layout)
  for _ in 0..3 { tally.add(layout.key(["64"]), Int.max_value()) }
  expect tally.finish().total(layout.key(["64"])).amount == 3 * i128(Int.max_value())
}

test "a key that the layout can't have made is refused" {
  var tally = Tally(small_layout())
  expect tally.add(Key { word: 0x100 }, 1) fails ForeignKey { key: Key { word: 0x100 } }

  // A district of Capital, which has none.
  tally.add(Key { word: 0b11_01_00_00 }, 1)
  expect tally.finish() fails ForeignKey { key: Key { word: 0b11_01_00_00 } }
}

test "it agrees with the plain version, whatever the size of a batch" (seed: u32) {
  var rng = random.new(seed)
  trees = any_trees(edit rng)
  layout = layout_of(trees)
  var tally = Tally.in_batches(layout, rng.below(50)), records = List<Record>()
  for _ in 0..rng.below(300) {
    record = Record {
      key: layout.key(strs(any_codes(edit rng, trees))),
      amount: rng.between(-9, 9),
    }

    tally.add(record.key, record.amount)
    records.push(record)
  }

  expect tally.finish().cells == plain_cells(records, u64.max_value())
}

test "merging two lists of cells is like adding up all their records" (seed: u32) {
  var rng = random.new(seed)
  mask = any_mask(edit rng)
  records = any_records(edit rng, rng.below(100), mask)
  cut = rng.below(records.size + 1)
  halves = [plain_cells(records[..cut], mask), plain_cells(records[cut..], mask)]
  expect merged(halves[0], halves[1]) == plain_cells(records, mask)
}
