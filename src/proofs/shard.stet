// Why adding each item at the rank of its number makes the shard's table.
part of shard

internal spec fn are_marked<T: Summand + Plain>(
  marks: [u64],
  numbering: Numbering,
  items: [T],
) -> Bool {
  every item in items {
    numbering.has(item.cell().key.word)
      and is_marked(marks, numbering.number_of(item.cell().key.word))
  }
}

internal spec fn has_number<T: Summand + Plain>(
  items: [T],
  numbering: Numbering,
  number: Int,
) -> Bool {
  any item in items { numbering.number_of(item.cell().key.word) == number }
}

// The items' numbers have been marked, and nothing else has changed.
spec fn marks_items<T: Summand + Plain>(
  before: [u64],
  after: [u64],
  numbering: Numbering,
  items: [T],
) -> Bool {
  before.size == after.size
    and are_marked(after, numbering, items)
    and every number in 0..64 * after.size {
      is_marked(after, number)
        == (is_marked(before, number) or has_number(items, numbering, number))
    }
}

spec fn marks_packed(before: [u64], after: [u64], items: [Packed]) -> Bool {
  before.size == after.size
    and (every item in items { is_marked(after, item.number) })
    and every number in 0..64 * after.size {
      is_marked(after, number)
        == (is_marked(before, number) or any item in items { item.number == number })
    }
}

proof fn packed_are_marked(before: [u64], after: [u64], batch: Batch, shard: Int) {
  spec records = batch.packing.all_unpacked(shard, batch.packed_in(shard))

  require marks_packed(before, after, batch.packed_in(shard))

  claim marks_items(before, after, batch.packing.numbering, records)

  shard_has_its_records(batch, shard)
}

spec fn Order.has(self, word: u64) -> Bool {
  word >> @packing.shift == @shard
    and @packing.numbering.has(word)
    and is_marked(@marks, @packing.numbering.number_of(word))
}

spec fn Order.place(self, word: u64) -> Int {
  marks_below(@marks, @packing.numbering.number_of(word))
}

spec fn Order.has_packed(self, item: Packed) -> Bool {
  @packing.fits(@shard, item) and is_marked(@marks, item.number)
}

spec fn Order.unpacked(self, items: [Packed]) -> [Record] { @packing.all_unpacked(@shard, items) }

spec fn Order.cell(self, sum: Sum) -> Cell {
  key = @packing.unpacked(@shard, Packed { number: sum.number, amount: 0 }).key
  Cell { key, records: sum.records, amount: sum.amount }
}

spec fn Order.cells(self, sums: [Sum]) -> [Cell] { sums.map(sum => @cell(sum)) }

spec fn empty_cells(count: Size) -> [Cell] {
  claim result.size == count, every cell in result { cell == Cell.empty() }

  range_list(0, count).map(_ => Cell.empty())
}

// Each cell either has nothing in it yet, or is in its key's place.
spec fn Order.has_placed(self, cells: [Cell]) -> Bool {
  every at, cell in cells {
    cell.total() == Total {}
      or (cell.records > 0 and @has(cell.key.word) and @place(cell.key.word) == at)
  }
}

// The items have been added into their places.
spec fn Order.adds<T: Summand + Plain>(self, before: [Cell], after: [Cell], items: [T]) -> Bool {
  before.size == after.size
    and @has_placed(after)
    and (every at, cell in after { cell.records >= before[at].records })
    and (every item in items {
      after.get(@place(item.cell().key.word)) is some(cell) and cell.records > 0
    })
    and every figure: Figure {
      figure.over(after) == figure.over(before) + figure.over(items)
    }
}

spec fn Order.size(self) -> Int { marks_below(@marks, 64 * @marks.size) }

spec fn Order.are_small(self, sums: [Sum], count: Int) -> Bool {
  every sum in sums {
    sum.is_at_most(count) and @packing.numbering.has_pattern(sum.number)
  }
}

proof fn packed_has_a_place(order: Order, item: Packed) {
  require order.has_packed(item)

  claim marks_below(order.marks, item.number) < order.size(),
    order.packing.numbering.has_pattern(item.number)

  rank_is_below_count(order.marks, item.number)
}

// So a sum with no records can be unpacked too.
proof fn zero_has_a_pattern(marks: [u64], batch: Batch, shard: Int, earlier: [Cell]) {
  require is_marking(marks, batch, shard, earlier), marks_below(marks, 64 * marks.size) > 0

  claim batch.packing.numbering.has_pattern(0)

  prove is_marked(marks, number_with_rank(marks, 0, 64 * marks.size))

  if batch.records_in(shard).first() is some(record) {
    pattern_undoes_number(batch.packing.numbering, record.key.word)
  }
}

proof fn places_are_in_order(order: Order, a: u64, b: u64) {
  require order.has(a), order.has(b)

  claim (order.place(a) < order.place(b)) == (a < b)

  numbering = order.packing.numbering
  low = numbering.mask()
  ranks_are_in_order(order.marks, numbering.number_of(a), numbering.number_of(b))
  numbers_are_in_order(numbering, a, b)
  word_splits(a, order.packing.shift, low)
  word_splits(b, order.packing.shift, low)
  prove if a & ~low == b & ~low { (a & low < b & low) == (a < b) } by bits
}

proof fn item_is_added<T: Summand + Plain>(
  order: Order,
  start: [Cell],
  before: [Cell],
  after: [Cell],
  items: [T],
  at: Int,
) {
  spec cell = items[at].cell()

  require 0 <= at < items.size,
    cell.records > 0,
    order.has(cell.key.word),
    order.adds(start, before, items[..at])
  require is_added_at(before, after, order.place(cell.key.word), cell, Grain.whole())

  claim order.adds(start, after, items[..at + 1])

  there = before[order.place(cell.key.word)]
  if there.total() != Total {} {
    places_are_in_order(order, there.key.word, cell.key.word)
    places_are_in_order(order, cell.key.word, there.key.word)
  }
}

proof fn packed_is_added(
  order: Order,
  start: [Sum],
  before: [Sum],
  after: [Sum],
  items: [Packed],
  at: Int,
) {
  spec item = items[at]
  spec place = marks_below(order.marks, item.number)

  require 0 <= at < items.size,
    order.has_packed(item),
    place < before.size,
    after.size == before.size
  require order.adds(order.cells(start), order.cells(before), order.unpacked(items[..at]))
  require after == before.with_item_at(place, after[place]), after[place].number == item.number
  require after[place].records == before[place].records + 1,
    after[place].amount == before[place].amount + item.amount

  claim order.adds(order.cells(start), order.cells(after), order.unpacked(items[..at + 1]))

  records = order.unpacked(items[..at + 1])
  prove records[..at] == order.unpacked(items[..at])
  prove order.cells(after) == order.cells(before).with_item_at(place, order.cell(after[place]))
  item_is_added(order, order.cells(start), order.cells(before), order.cells(after), records, at)
}

proof fn shard_is_in_order(order: Order, batch: Batch) {
  require identical(order.packing, batch.packing),
    are_marked(order.marks, batch.packing.numbering, batch.records_in(order.shard))

  claim every at, item in batch.packed_in(order.shard) { order.has_packed(item) } by {
    prove batch.records_in(order.shard)[at] == batch.packing.unpacked(order.shard, item)
  }

  claim every record in batch.wide_in(order.shard) { order.has(record.key.word) }

  shard_has_its_records(batch, order.shard)
}

proof fn places_make_table(
  order: Order,
  batch: Batch,
  earlier: [Cell],
  before: [Cell],
  cells: [Cell],
) {
  spec records = batch.records_in(order.shard)

  require identical(order.packing, batch.packing),
    is_marking(order.marks, batch, order.shard, earlier)
  require order.adds(empty_cells(cells.size), before, records), order.adds(before, cells, earlier)
  require cells.size == marks_below(order.marks, 64 * order.marks.size)

  claim is_sum(cells, records, earlier), batch.packing.numbers_all(cells, order.shard)

  prove every at, cell in cells { cell.records > 0 } by {
    number = number_with_rank(order.marks, at, 64 * order.marks.size)
    prove has_number(records, batch.packing.numbering, number)
      or has_number(earlier, batch.packing.numbering, number)
  }

  prove every j in 0..cells.size {
    every i in 0..j { cells[i].key.word < cells[j].key.word }
  } by {
    places_are_in_order(order, cells[i].key.word, cells[j].key.word)
  }
}
