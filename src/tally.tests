import random
import sim
import ./cells { Total, merged }
import ./classification { Classification }
import ./plain { any_amount, any_mask, any_records, plain_cells }
import ./samples {
  Shape, any_codes, any_tree_of, any_trees, chain, flat, layout_of, small_layout, strs,
}
import ./shard { sort_shard }

test "records with the same codes share a cell, and partly coded ones have their own" {
  layout = small_layout()
  var tally = Tally(layout)
  for (place, amount) in [("N1", 5), ("N", 7), ("N1", -5), ("", 1)] {
    tally.add(layout.key([place, "Tea"]), amount)
  }

  finest = tally.finish()
  expect finest.cells.map(cell => layout.codes(cell.key)[0]) == ["", "N", "N1"]
  expect finest.total(layout.key(["N1", "Tea"])) == Total { records: 2, amount: 0 }
  expect finest.total(layout.key(["N", "Tea"])) == Total { records: 1, amount: 7 }
  expect finest.total(layout.key(["N2", "Tea"])) == Total { records: 0, amount: 0 }
}

test "no records give no cells, and no classifications give one" {
  expect Tally(small_layout()).finish().cells.is_empty()

  var tally = Tally(Layout([]))
  tally.add(Key.blank(), 3)
  expect tally.finish().cells == [Cell { key: Key.blank(), records: 1, amount: 3 }]
}

test "a key may fill the word, and a total may go beyond one" {
  layout = Layout([chain("a", 64)])
  var tally = Tally(layout)
  for _ in 0..3 { tally.add(layout.key(["64"]), Int.max_value()) }
  expect tally.finish().total(layout.key(["64"])).amount == 3 * i128(Int.max_value())
}

test "a key that the layout can't have made is refused" {
  var tally = Tally(small_layout())
  expect tally.add(Key { word: 0x100 }, 1) fails ForeignKey { key: Key { word: 0x100 } }

  // A district of Capital, which has none.
  tally.add(Key { word: 0b11_01_00_00 }, 1)
  expect tally.finish() fails ForeignKey { key: Key { word: 0b11_01_00_00 } }
}

// One with any shards, which deals its records and adds them up at any size.
fn any_tally(edit rng: random.Rng, layout: Layout) -> Tally {
  shift = if rng.chance(0.3) {
    shard_shift(layout)
  } else {
    rng.between(max(layout.bits - 10, 0), min(layout.bits, 63))
  }

  limits = Limits {
    arrivals: rng.below(if rng.chance(0.7) { 50 } else { 1000 }),
    min_batch_bytes: rng.below(800),
  }

  Tally.with_limits(layout, shift, limits)
}

test "it agrees with the plain version, whatever the size of a batch" (seed: u32) {
  var rng = random.new(seed)
  trees = any_trees(edit rng, each(Shape.all))
  layout = layout_of(trees)
  var tally = any_tally(edit rng, layout), records = List<Record>()
  large_share = [0.0, 0.02, 1.0][rng.below(3)]
  for _ in 0..rng.below(700) {
    record = Record {
      key: layout.key(strs(any_codes(edit rng, trees))),
      amount: if rng.chance(large_share) { any_amount(edit rng) } else { rng.between(-9, 9) },
    }

    tally.add(record.key, record.amount)
    records.push(record)
  }

  expect tally.finish().cells == plain_cells(records, u64.max_value())
}

test "a classification that's too wide to number whole is still packed" (seed: u32) {
  var rng = random.new(seed)
  trees = [any_tree_of(edit rng, "a", 30, 3)]
  layout = layout_of(trees)
  records = List.filled_by(700, _ => Record {
    key: layout.key(strs(any_codes(edit rng, trees))),
    amount: rng.between(-9, 9),
  })

  var tally = Tally.with_limits(layout, 22, Limits { arrivals: 200, min_batch_bytes: 0 })
  for record in records { tally.add(record.key, record.amount) }
  expect tally.batch.packing.numbering.size > 0 and not tally.batch.packing.numbering.is_exact
  expect tally.finish().cells == plain_cells(records, u64.max_value())
}

test "the lowest foreign key is the one that's refused" (seed: u32) {
  var rng = random.new(seed)
  trees = any_trees(edit rng, each(Shape.all))
  layout = layout_of(trees)
  var tally = any_tally(edit rng, layout), foreign = List<u64>()
  for _ in 0..200 {
    var key = layout.key(strs(any_codes(edit rng, trees)))
    if layout.bits > 0 and rng.chance(0.02) { key.word ^= u64(1) << rng.below(layout.bits) }
    if not layout.has(key) { foreign.push(key.word) }
    tally.add(key, 1)
  }

  if foreign.min() is some(lowest) {
    expect tally.finish() fails ForeignKey { key: Key { word: lowest } }
  } else {
    expect tally.finish().cells.sum(cell => cell.records) == 200
  }
}

test "amounts at the edges of 32 bits are added exactly" {
  amount = each((1 << 31) - 1, 1 << 31, -(1 << 31), -(1 << 31) - 1)
  var tally = Tally(small_layout())
  for _ in 0..5 { tally.add(Key.blank(), amount) }
  expect tally.finish().total(Key.blank()) == Total { records: 5, amount: 5 * amount }
}

test "records don't pile up when there are few cells" {
  layout = Layout([flat("a", 9)])
  var tally = Tally.with_limits(layout, 2, Limits { arrivals: 10, min_batch_bytes: 0 })
  for at in 0..2000 {
    tally.add(Key { word: u64(at % 10) }, 1)
    expect tally.batch.bytes <= 4 * 10 * 32
  }

  expect tally.finish().cells.map(cell => cell.records) == [200; 10]
}

test "merging two lists of cells is like adding up all their records" (seed: u32) {
  var rng = random.new(seed)
  mask = any_mask(edit rng)
  records = any_records(edit rng, rng.below(100), mask)
  cut = rng.below(records.size + 1)
  halves = [plain_cells(records[..cut], mask), plain_cells(records[cut..], mask)]
  expect merged(halves[0], halves[1]) == plain_cells(records, mask)
}

test "totalling builds no string for a record, as more records take less than a byte each" {
  code = each("short", "a code that's too long to be a word")
  amount = each(1, 1 << 40)
  layout = Layout([Classification("a", ["level"], [(code, "")])])
  var tally = Tally.with_limits(layout, 1, Limits { arrivals: 8000, min_batch_bytes: 0 })

  // The first batch grows the tally's buffers.
  for _ in 0..8001 { tally.add(layout.key([code]), amount) }
  bytes = sim.bytes_allocated(() => {
    for _ in 0..16_000 { tally.add(layout.key([code]), amount) }
  })

  expect bytes < 16_000
}

// The bytes that it takes to finish a tally of some rare keys, and many records of a common one.
fn bytes_to_finish(layout: Layout, rare: [Key], common: Key, count: Size) -> Int {
  var tally: Tally? = Tally(layout)
  edit filling = tally else panic("it was just made")
  for key in rare { filling.add(key, 1) }
  for _ in 0..count { filling.add(common, 1) }
  sim.bytes_allocated(() => {
    _ = (tally.take() else panic("it's only taken once")).finish()
  })
}

test "a few rare keys don't multiply the memory that a common key's records take" {
  layout = Layout([chain("a", 64)])
  rare = List.filled_by(63, at => layout.key(["{at + 1}"[..]]))
  common = layout.key(["64"])
  alone = bytes_to_finish(layout, [], common, 100_000)

  // Sorting may take a second copy of the records, at 16 bytes each, but not a third.
  expect bytes_to_finish(layout, rare, common, 100_000) - alone < 2 * 16 * 100_000
}

test "a record takes the same few bytes to sort, whichever keys share its shard" (seed: u32) {
  var rng = random.new(seed)
  trees = any_trees(edit rng, each(Shape.all))
  layout = layout_of(trees)
  common = layout.key(strs(any_codes(edit rng, trees)))

  // Each differs from the common key in some of its lower bits. A foreign one is sorted too.
  rare = List.filled_by(rng.below(40), _ => Key {
    word: common.word ^ ((rng.next() & layout.finest().mask) >> rng.below(64)),
  })

  amount = if rng.chance(0.5) { 1 } else { 1 << 40 }
  bytes = [1000, 2000].map(count => {
    var batch = Batch(layout, shard_shift(layout))
    batch.deal(layout, (rare + List.filled(count, common)).map(key => Record { key, amount }))
    shard = Int(common.word >> batch.packing.shift)
    sim.bytes_allocated(() => { _ = sort_shard(batch, shard, []) })
  })

  // Two copies of each, and a little for the lists of chunks.
  expect bytes[1] - bytes[0] <= (2 * 16 + 2) * 1000
}
