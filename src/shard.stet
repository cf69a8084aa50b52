// Adds up one shard of a batch, along with the earlier cells that are in it.
part proofs/shard

import ./batch { Batch, Packed, Packing, shard_has_its_records, word_splits }
import ./cells { Cell, Record, Summand, Total, add_to, is_added_at, merged }
import ./figures { Figure, have_records, is_table }
import ./keys { Grain, Key }
import ./marks {
  Ranks, are_ranks, each_placed, is_marked, mark, marks_below, number_with_rank, rank,
  rank_is_below_count, ranks_are_in_order, ranks_of,
}
import ./numbering { Numbering, numbers_are_in_order, pattern_undoes_number }
import ./pool { max_items, prefetch_next }
import ./radix { Adder }

// The total of one cell's packed records, in half the space of a cell.
type Sum { number: u32 = 0, records: u32 = 0, amount: Int = 0 }

// It has at most this many records, and no more than their 32-bit amounts can come to. That's how
// it's proved not to overflow, given that a batch has at most `max_items` records.
spec fn Sum.is_at_most(self, count: Int) -> Bool {
  @records <= count and -(1 << 31) * Int(@records) <= @amount <= (1 << 31) * Int(@records)
}

// The earlier cells are a table, and are all in this one of the batch's shards.
internal spec fn is_shard(batch: Batch, shard: Int, earlier: [Cell]) -> Bool {
  0 <= shard < batch.packing.shard_count
    and is_table(earlier, Grain.whole())
    and every cell in earlier { cell.key.word >> batch.packing.shift == shard }
}

// The cells are the table of the records and the earlier cells together.
internal spec fn is_sum(cells: [Cell], records: [Record], earlier: [Cell]) -> Bool {
  is_table(cells, Grain.whole()) and every figure: Figure {
    figure.over(cells) == figure.over(records) + figure.over(earlier)
  }
}

// Each of the shard's keys has a number, and just those numbers are marked.
internal spec fn is_marking(marks: [u64], batch: Batch, shard: Int, earlier: [Cell]) -> Bool {
  numbering = batch.packing.numbering
  records = batch.records_in(shard)
  are_marked(marks, numbering, records)
    and are_marked(marks, numbering, earlier)
    and every number in 0..64 * marks.size {
      not is_marked(marks, number)
        or has_number(records, numbering, number)
        or has_number(earlier, numbering, number)
    }
}

internal fn sort_shard(batch: Batch, shard: Int, earlier: [Cell]) -> List<Cell> {
  proved require is_shard(batch, shard, earlier)
  claim is_sum(result, batch.records_in(shard), earlier)

  var adder = Adder(), records = batch.records(shard), cells = List<Cell>()
  var spare = List.filled(records.size, Record { key: Key.blank(), amount: 0 })
  adder.add_up(edit records, edit spare, Grain.whole(), edit cells)
  if earlier.is_empty() { cells } else { merged(earlier, cells) }
}

// Returns false if a key has no number, which only a foreign one can lack.
internal simd fn mark_shard(batch: Batch, shard: Int, earlier: [Cell], edit marks: [u64]) -> Bool {
  proved require is_shard(batch, shard, earlier)
  proved require batch.packing.numbering.size <= 64 * marks.size
  claim if result and every word in old marks { word == 0 } {
    is_marking(marks, batch, shard, earlier)
  }

  numbering = batch.packing.numbering
  packed = batch.packed_chunks(shard)
  proof shard_has_its_records(batch, shard)
  for at, chunk in packed {
    invariant marks_packed(old marks, marks, packed[..at].flat_map(each => each))

    prefetch_next(packed, at)
    mark_packed(chunk, edit marks)
  }

  proof packed_are_marked(old marks, marks, batch, shard)
  spec before = marks
  wide = batch.wide_chunks(shard)
  for at, chunk in wide {
    invariant marks_items(before, marks, numbering, wide[..at].flat_map(each => each))

    prefetch_next(wide, at)
    if not mark_items(chunk, numbering, edit marks) { return false }
  }

  prove marks_items(old marks, marks, numbering, batch.records_in(shard))
  mark_items(earlier, numbering, edit marks)
}

inline fn mark_packed(items: [Packed], edit marks: [u64]) {
  proved require every item in items { item.number < 64 * marks.size }
  claim never allocates
  claim marks_packed(old marks, marks, items)

  each_placed(
    items,
    item => item.number,
    (done, _, number) => {
      invariant 0 <= done <= items.size, marks_packed(old marks, marks, items[..done])

      mark(edit marks, number)
    },
  )
}

simd fn mark_items<T: Summand + Plain>(
  items: [T],
  numbering: Numbering,
  edit marks: [u64],
) -> Bool {
  require numbering.size <= 64 * marks.size
  claim never allocates
  claim if result { marks_items(old marks, marks, numbering, items) }

  var has_all = true
  each_placed(
    items,
    item => numbering.number(item.cell().key.word),
    (done, _, number) => {
      invariant 0 <= done <= items.size,
        not has_all or marks_items(old marks, marks, numbering, items[..done])

      if number < numbering.size { mark(edit marks, number) } else { has_all = false }
    },
  )

  has_all
}

// Takes an empty cell for each mark, and adds each item straight into its place.
internal simd fn write_shard(
  batch: Batch,
  shard: Int,
  earlier: [Cell],
  marks: [u64],
  edit out: [Cell],
) {
  proved require is_shard(batch, shard, earlier), is_marking(marks, batch, shard, earlier)
  proved require out.size == marks_below(marks, 64 * marks.size)
  claim is_sum(out, batch.records_in(shard), earlier), batch.packing.numbers_all(out, shard)

  order = Order { packing: batch.packing, shard, ranks: ranks_of(marks), marks }
  proof shard_has_its_records(batch, shard)
  proof shard_is_in_order(order, batch)
  proof if out.size > 0 { zero_has_a_pattern(marks, batch, shard, earlier) }
  write_packed(batch.packed_chunks(shard), order, edit out)
  spec packed = out
  wide = batch.wide_chunks(shard)
  for at, chunk in wide {
    invariant order.adds(packed, out, wide[..at].flat_map(each => each))

    prefetch_next(wide, at)
    add_items(chunk, order, edit out)
  }

  prove order.adds(empty_cells(out.size), out, batch.records_in(shard))
  spec records = out
  add_items(earlier, order, edit out)
  proof places_make_table(order, batch, earlier, records, out)
}

// Where each of a shard's keys goes among its cells.
type Order { packing: read Packing, shard: Int, ranks: List<Ranks>, marks: [u64] }
  claim are_ranks(@ranks, @marks)

// A cell with no packed records gets its key later, from its other items.
simd fn write_packed(chunks: [[Packed]], order: Order, edit out: [Cell]) {
  spec items = chunks.flat_map(each => each)

  proved require every item in items { order.has_packed(item) }
  proved require items.size <= max_items,
    out.size == order.size(),
    0 <= order.shard < order.packing.shard_count
  proved require out.is_empty() or order.packing.numbering.has_pattern(0)
  claim order.adds(empty_cells(out.size), out, order.unpacked(items))

  var sums = List.filled(out.size, Sum {})
  for at, chunk in chunks {
    invariant order.are_small(sums, chunks[..at].flat_map(each => each).size)
    invariant order.adds(
      empty_cells(out.size),
      order.cells(sums),
      order.unpacked(chunks[..at].flat_map(each => each)),
    )

    prefetch_next(chunks, at)
    prove chunks[..at + 1].flat_map(each => each).size <= items.size
    add_packed(chunk, order, edit sums, proof_only(chunks[..at].flat_map(each => each).size))
    prove order.unpacked(chunks[..at + 1].flat_map(each => each))
      == order.unpacked(chunks[..at].flat_map(each => each)) + order.unpacked(chunk)
  }

  for at, sum in sums {
    invariant every done in 0..at { out[done] == order.cell(sums[done]) }

    out[at] = Cell {
      key: order.packing.key(order.shard, sum.number),
      records: sum.records,
      amount: sum.amount,
    }
  }

  prove out == order.cells(sums)
}

inline fn add_packed(items: [Packed], order: Order, edit sums: [Sum], so_far: ProofOnly<Int>) {
  proved require order.has_placed(order.cells(sums)), every item in items { order.has_packed(item) }
  proved require order.are_small(sums, so_far),
    so_far + items.size <= max_items,
    sums.size == order.size()
  claim never allocates
  claim order.are_small(sums, so_far + items.size)
  claim order.adds(order.cells(old sums), order.cells(sums), order.unpacked(items))

  ranks = order.ranks[..]
  each_placed(
    items,
    item => rank(ranks, item.number),
    (done, item, place) => {
      invariant order.are_small(sums, so_far + done)
      invariant order.adds(order.cells(old sums), order.cells(sums), order.unpacked(items[..done]))

      prove item == items[done],
        order.has_packed(item),
        place == marks_below(order.marks, item.number)
      proof packed_has_a_place(order, item)
      spec before = sums
      add_to_sum(edit sums, place, item)
      proof packed_is_added(order, old sums, before, sums, items, done)
    },
  )
}

fn add_to_sum(edit sums: [Sum], place: Int, item: Packed) {
  proved require sums.get(place) is some(before) and before.is_at_most(max_items)
  claim never panics

  edit sum = sums[place]
  sum = Sum { number: item.number, records: sum.records + 1, amount: sum.amount + item.amount }
}

simd fn add_items<T: Summand + Plain>(items: [T], order: Order, edit out: [Cell]) {
  proved require order.has_placed(out),
    have_records(items),
    every item in items { order.has(item.cell().key.word) }
  proved require out.size == order.size()
  claim never allocates
  claim order.adds(old out, out, items)

  ranks = order.ranks[..]
  numbering = order.packing.numbering
  each_placed(
    items,
    item => rank(ranks, numbering.number(item.cell().key.word)),
    (done, item, place) => {
      invariant 0 <= done <= items.size, order.adds(old out, out, items[..done])

      prove identical(item, items[done]), place == order.place(item.cell().key.word)
      proof rank_is_below_count(order.marks, numbering.number_of(item.cell().key.word))
      spec before = out
      add_to(edit out, place, item.cell(), Grain.whole())
      proof item_is_added(order, old out, before, out, items, done)
    },
  )
}
