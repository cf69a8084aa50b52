// Why the shards' tables, end to end, are the whole batch's.
part of merge_plan

internal spec fn are_in_shards(cells: [Cell], packing: Packing) -> Bool {
  is_table(cells, Grain.whole())
    and every cell in cells { cell.key.word >> packing.shift < packing.shard_count }
}

spec fn Shard.is_of(self, batch: Batch, earlier: [Cell]) -> Bool {
  @start <= @end <= earlier.size and is_shard(batch, @number, earlier[@start..@end])
}

spec fn Finding.is_of(self, batch: Batch, shard: Shard, earlier: [Cell], marks: [u64]) -> Bool {
  opaque

  if not shard.start <= shard.end <= earlier.size { return false }
  own = earlier[shard.start..shard.end]
  match self {
    :marked(size) =>
      is_marking(marks, batch, shard.number, own) and size == marks_below(marks, 64 * marks.size)
    :sorted(cells) => is_sum(cells, batch.records_in(shard.number), own)
  }
}

spec fn Shard.has_cells(self, cells: [Cell], batch: Batch, earlier: [Cell]) -> Bool {
  opaque

  @is_of(batch, earlier) and is_sum(cells, batch.records_in(@number), earlier[@start..@end])
}

// The shard number and the earlier cell that follow the first `count` shards.
spec fn next_number(shards: [Shard], count: Int) -> Int {
  if shards.get(count - 1) is some(last) { last.number + 1 } else { 0 }
}

spec fn next_start(shards: [Shard], count: Int) -> Int {
  if shards.get(count - 1) is some(last) { last.end } else { 0 }
}

// No record or earlier cell is skipped between the first `count` shards and one that starts here.
spec fn comes_next(shards: [Shard], count: Int, number: Int, start: Int, batch: Batch) -> Bool {
  start == next_start(shards, count)
    and next_number(shards, count) <= number
    and every skipped in next_number(shards, count)..number { batch.records_in(skipped).size == 0 }
}

spec fn are_in_turn(shards: [Shard], batch: Batch, earlier: [Cell]) -> Bool {
  every at, shard in shards {
    shard.is_of(batch, earlier) and comes_next(shards, at, shard.number, shard.start, batch)
  }
}

spec fn are_shards(shards: [Shard], batch: Batch, earlier: [Cell]) -> Bool {
  are_in_turn(shards, batch, earlier)
    and comes_next(shards, shards.size, batch.packing.shard_count, earlier.size, batch)
}

// Where a shard's cells start in the new table.
spec fn MergePlan.bound(self, at: Int) -> Int {
  if at > 0 and @findings.get(at - 1) is some(last) { @bound(at - 1) + last.size() } else { 0 }
}

spec fn MergePlan.has_made_shard(self, at: Int, cells: [Cell], packing: Packing) -> Bool {
  0 <= at < min(@shards.size, @findings.size)
    and (@findings[at] is :sorted(_) or packing.numbers_all(cells, @shards[at].number))
}

internal spec fn MergePlan.has_made(self, cells: [Cell], packing: Packing) -> Bool {
  @findings.size == @shards.size
    and @bound(@shards.size) == cells.size
    and every at in 0..@shards.size {
      0 <= @bound(at) <= @bound(at + 1) <= cells.size
        and @has_made_shard(at, cells[@bound(at)..@bound(at + 1)], packing)
    }
}

// Each key in a sum is one of its items'.
internal proof fn sum_has_no_new_key(cells: [Cell], records: [Record], earlier: [Cell], at: Int) {
  require is_sum(cells, records, earlier), 0 <= at < cells.size

  claim (any record in records { record.key == cells[at].key })
    or any cell in earlier { cell.key == cells[at].key }

  figure = Figure { mask: u64.max_value(), word: cells[at].key.word }
  item_is_counted(cells, at, figure.mask)
  figure_needs_item(figure, records)
  figure_needs_item(figure, earlier)
}

proof fn selections_join(packing: Packing, records: [Record], shard: Int, figure: Figure) {
  require shard >= 0

  claim figure.over(packing.select(records, 0, shard + 1))
    == figure.over(packing.select(records, 0, shard))
      + figure.over(packing.select(records, shard, shard + 1))

  if records.size > 0 {
    selections_join(packing, records[..records.size - 1], shard, figure)
  }
}

// The cells are the sum of the earlier ones and of the records in the shards before `end`.
spec fn is_sum_up_to(cells: [Cell], batch: Batch, earlier: [Cell], end: Int) -> Bool {
  is_sum(cells, batch.packing.select(batch.all_records(), 0, end), earlier)
    and every cell in cells { cell.key.word >> batch.packing.shift < end }
}

proof fn shard_joins(
  done: [Cell],
  done_earlier: [Cell],
  cells: [Cell],
  earlier: [Cell],
  batch: Batch,
  shard: Int,
) {
  require is_sum_up_to(done, batch, done_earlier, shard)
  require is_shard(batch, shard, earlier), is_sum(cells, batch.records_in(shard), earlier)

  claim is_sum_up_to(done + cells, batch, done_earlier + earlier, shard + 1)

  packing = batch.packing
  shard_has_its_records(batch, shard)
  prove every at, cell in cells { cell.key.word >> packing.shift == shard } by {
    sum_has_no_new_key(cells, batch.records_in(shard), earlier, at)
  }

  prove every figure: Figure {
    figure.over(done + cells)
      == figure.over(packing.select(batch.all_records(), 0, shard + 1))
        + figure.over(done_earlier + earlier)
  } by {
    selections_join(packing, batch.all_records(), shard, figure)
  }
}

proof fn empty_shards_join(cells: [Cell], earlier: [Cell], batch: Batch, first: Int, end: Int) {
  require 0 <= first <= end <= batch.packing.shard_count, is_sum_up_to(cells, batch, earlier, first)
  require every skipped in first..end { batch.records_in(skipped).size == 0 }

  claim is_sum_up_to(cells, batch, earlier, end)

  if first < end {
    empty_shards_join(cells, earlier, batch, first, end - 1)
    shard_joins(cells, earlier, [], [], batch, end - 1)
  }
}

proof fn first_shards_join(
  cells: [Cell],
  bounds: [Int],
  shards: [Shard],
  batch: Batch,
  earlier: [Cell],
  count: Int,
) {
  require are_in_turn(shards, batch, earlier),
    are_bounds(bounds, cells.size),
    bounds.size == shards.size + 1
  require every at, shard in shards {
    shard.has_cells(cells[bounds[at]..bounds[at + 1]], batch, earlier)
  }

  require 0 <= count <= shards.size

  claim is_sum_up_to(
    cells[..bounds[count]],
    batch,
    earlier[..next_start(shards, count)],
    next_number(shards, count),
  )

  if count > 0 {
    at = count - 1
    Shard { number, start, end } = shards[at]
    (done, next) = (cells[..bounds[at]], cells[bounds[at]..bounds[at + 1]])
    first_shards_join(cells, bounds, shards, batch, earlier, at)
    empty_shards_join(done, earlier[..start], batch, next_number(shards, at), number)
    shard_joins(done, earlier[..start], next, earlier[start..end], batch, number)
  }
}

proof fn shards_join(cells: [Cell], bounds: [Int], shards: [Shard], batch: Batch, earlier: [Cell]) {
  require are_shards(shards, batch, earlier),
    are_bounds(bounds, cells.size),
    bounds.size == shards.size + 1
  require every at, shard in shards {
    shard.has_cells(cells[bounds[at]..bounds[at + 1]], batch, earlier)
  }

  claim is_sum_up_to(cells, batch, earlier, batch.packing.shard_count)

  first_shards_join(cells, bounds, shards, batch, earlier, shards.size)
  empty_shards_join(
    cells,
    earlier,
    batch,
    next_number(shards, shards.size),
    batch.packing.shard_count,
  )
}

proof fn shard_is_vouched_for(layout: Layout, packing: Packing, first: u64, word: u64) {
  require packing.numbering.vouches_for(layout), layout.names(first), word <= layout.finest().mask
  require packing.numbering.has(word), word >> packing.shift == first >> packing.shift

  claim layout.names(word)

  low = packing.numbering.mask()
  word_splits(first, packing.shift, low)
  word_splits(word, packing.shift, low)
  prove every span: u64 {
    if span & low == 0 { word & span == first & span }
  }

  prove is_within(word, layout.finest().mask)
}
