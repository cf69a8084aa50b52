// Why an index keeps the order of keys, and why buckets can be added up one after another.
part of radix

// The list has grown by the items' table.
internal spec fn appends_table<T: Summand + Plain>(
  before: [Cell],
  after: [Cell],
  items: [T],
  grain: Grain,
) -> Bool {
  before.is_prefix_of(after) and is_table_of(after[before.size..], items, grain)
}

// It's shifted no further than its lowest bit.
spec fn Run.is_whole(self) -> Bool { (@mask >> @shift) <<% @shift == @mask }

// The runs are in order, both before and after they're shifted.
spec fn are_stacked(a: Run, b: Run, c: Run) -> Bool {
  a.is_whole()
    and b.is_whole()
    and c.is_whole()
    and is_above(a.mask, b.mask | c.mask)
    and is_above(b.mask, c.mask)
    and is_above(a.of(a.mask), b.of(b.mask) | c.of(c.mask))
    and is_above(b.of(b.mask), c.of(c.mask))
}

proof fn runs_descend(wanted: u64, first: u64, second: u64, third: u64) {
  spec all = first | (second | third)

  require is_within(first, wanted), is_above(first, wanted & ~first)
  require is_within(second, wanted & ~first), is_above(second, wanted & ~first & ~second)
  require is_within(third, wanted & ~(first | second)),
    is_above(third, wanted & ~(first | second) & ~third)

  claim is_above(first, second), is_above(first, third), is_above(second, third) by bits
  claim is_within(all, wanted), is_above(all, wanted & ~all) by bits
}

proof fn run_fits(mask: u64, gathered: u64) {
  spec shift = mask.trailing_zeros() - gathered.bit_width()

  require mask != 0, is_above(mask, gathered)

  claim 0 <= shift < 64 by bits
  claim is_above(mask >> shift, gathered) by { cases shift }
  claim (mask >> shift) <<% shift == mask
  claim (mask >> shift).bit_width() == mask.bit_width() - shift by { shift_narrows(mask, shift) }
}

proof fn run_keeps_order(run: Run, a: u64, b: u64) {
  require run.is_whole()

  claim (a & run.mask < b & run.mask) == (run.of(a) < run.of(b))
  claim (a & run.mask == b & run.mask) == (run.of(a) == run.of(b))
  claim is_within(run.of(a), run.of(run.mask)), is_within(run.of(b), run.of(run.mask))
}

proof fn place_is_in_range(index: Index, word: u64) {
  claim 0 <= index.place(word) <= index.last

  run_keeps_order(index.high, word, word)
  run_keeps_order(index.middle, word, word)
  run_keeps_order(index.low, word, word)
  prove is_within(
    index.high.of(word) | (index.middle.of(word) | index.low.of(word)),
    index.last,
  ) by {
    unions_are_within(
      index.high.of(word),
      index.middle.of(word) | index.low.of(word),
      index.high.of(index.high.mask),
      index.middle.of(index.middle.mask) | index.low.of(index.low.mask),
    )
  }
}

proof fn index_keeps_order(index: Index, a: u64, b: u64) {
  claim if a & index.mask < b & index.mask { index.place(a) < index.place(b) }
  claim if a & index.mask == b & index.mask { index.place(a) == index.place(b) }

  (x, y, z) = (index.high, index.middle, index.low)
  run_keeps_order(x, a, b)
  run_keeps_order(y, a, b)
  run_keeps_order(z, a, b)
  fields_order(a, b, x.mask, y.mask | z.mask)
  fields_order(a, b, y.mask, z.mask)
  prove if a & index.mask == b & index.mask {
    a & x.mask == b & x.mask and a & y.mask == b & y.mask and a & z.mask == b & z.mask
  }

  pairs_order(y.of(a), z.of(a), y.of(b), z.of(b), y.of(y.mask), z.of(z.mask))
  pairs_order(
    x.of(a),
    y.of(a) | z.of(a),
    x.of(b),
    y.of(b) | z.of(b),
    x.of(x.mask),
    y.of(y.mask) | z.of(z.mask),
  )
}

spec fn Index.place(self, word: u64) -> Int { @high.of(word) | (@middle.of(word) | @low.of(word)) }

// The items that have this index, and those that have a lower one.
spec fn Index.bucket<T: Summand + Plain>(self, items: [T], at: Int) -> [T] {
  items.filter(item => @place(item.cell().key.word) == at)
}

spec fn Index.before<T: Summand + Plain>(self, items: [T], at: Int) -> [T] {
  items.filter(item => @place(item.cell().key.word) < at)
}

proof fn bucket_follows<T: Summand + Plain>(index: Index, items: [T], at: Int) {
  claim index.before(items, at + 1).size
    == index.before(items, at).size + index.bucket(items, at).size
}

proof fn bucket_adds<T: Summand + Plain>(index: Index, items: [T], at: Int, figure: Figure) {
  claim figure.over(index.before(items, at + 1))
    == figure.over(index.before(items, at)) + figure.over(index.bucket(items, at))
}

proof fn buckets_are_apart<T: Summand + Plain>(index: Index, items: [T], low: Int, high: Int) {
  require low < high

  claim index.before(items, low).size + index.bucket(items, low).size
    <= index.before(items, high).size
}

// An index of the highest bits that vary puts keys in order, unless it can't tell them apart.
proof fn index_orders_keys(index: Index, varying: u64, grain: Grain, a: u64, b: u64) {
  require is_within((a ^ b) & grain.mask, varying), is_within(varying, grain.mask)
  require is_within(index.mask, varying), is_above(index.mask, varying & ~index.mask)

  claim if index.place(a) < index.place(b) { a & grain.mask < b & grain.mask }

  index_keeps_order(index, b, a)
}

proof fn next_bucket<T: Summand + Plain>(
  done: [Cell],
  next: [Cell],
  items: [T],
  grain: Grain,
  index: Index,
  varying: u64,
  at: Int,
) {
  require vary_within(items, varying | ~grain.mask), is_within(varying, grain.mask)
  require is_within(index.mask, varying), is_above(index.mask, varying & ~index.mask)
  require is_table_of(done, index.before(items, at), grain)
  require is_table_of(next, index.bucket(items, at), grain)

  claim is_table_of(done + next, index.before(items, at + 1), grain)

  prove every a in index.before(items, at) {
    every b in index.bucket(items, at) {
      a.cell().key.word & grain.mask < b.cell().key.word & grain.mask
    }
  } by {
    index_orders_keys(index, varying, grain, a.cell().key.word, b.cell().key.word)
  }

  tables_join(done, index.before(items, at), next, index.bucket(items, at), grain)
  prove every figure: Figure {
    figure.over(index.before(items, at + 1))
      == figure.over(index.before(items, at) + index.bucket(items, at))
  } by {
    bucket_adds(index, items, at, figure)
  }
}

// Any two of the items' keys differ only in the mask's bits.
internal spec fn vary_within<T: Summand + Plain>(items: [T], mask: u64) -> Bool {
  every a in items {
    every b in items { is_within(a.cell().key.word ^ b.cell().key.word, mask) }
  }
}

// The cell has records, and a key of this grain that's `rest` outside the index's bits.
spec fn Index.admits(self, cell: Cell, grain: Grain, rest: u64) -> Bool {
  cell.records > 0
    and cell.key.word & grain.mask == cell.key.word
    and cell.key.word & ~@mask == rest
}

// Each marked slot has a cell with its own index, and the others are empty.
spec fn Index.fills(self, slots: [Cell], used: [u64], grain: Grain, rest: u64) -> Bool {
  slots.size <= 64 * used.size and every at in 0..64 * used.size {
    if is_marked(used, at) {
      at < slots.size and @admits(slots[at], grain, rest) and @place(slots[at].key.word) == at
    } else {
      at >= slots.size or slots[at] == Cell.empty()
    }
  }
}

proof fn index_tells_apart(index: Index, a: u64, b: u64) {
  claim if a & ~index.mask == b & ~index.mask {
    (index.place(a) < index.place(b)) == (a < b) and (index.place(a) == index.place(b)) == (a == b)
  }

  index_keeps_order(index, a, b)
  index_keeps_order(index, b, a)
  prove if a & ~index.mask == b & ~index.mask {
    (a & index.mask < b & index.mask) == (a < b) and (a & index.mask == b & index.mask) == (a == b)
  } by bits
}

proof fn rest_is_shared(a: u64, b: u64, indexed: u64, kept: u64) {
  require is_within(a ^ b, indexed | ~kept)

  claim a & kept & ~indexed == b & kept & ~indexed by bits
}

proof fn slot_takes_cell(
  index: Index,
  old_slots: [Cell],
  old_used: [u64],
  slots: [Cell],
  used: [u64],
  cell: Cell,
  grain: Grain,
) {
  spec word = cell.key.word & grain.mask
  spec at = index.place(cell.key.word)

  require cell.records > 0, is_within(index.mask, grain.mask), used.size == old_used.size
  require index.fills(old_slots, old_used, grain, word & ~index.mask),
    is_added_at(old_slots, slots, at, cell, grain)
  require every other in 0..64 * used.size {
    is_marked(used, other) == (other == at or is_marked(old_used, other))
  }

  claim index.fills(slots, used, grain, word & ~index.mask)
  claim old_slots[at].key == slots[at].key or old_slots[at].total() == Total {}

  mask_twice(cell.key.word, grain.mask, index.mask)
  index_keeps_order(index, cell.key.word, word)
  index_tells_apart(index, old_slots[at].key.word, word)
}

spec fn is_clear(slots: [Cell], used: [u64]) -> Bool {
  (every slot in slots { slot == Cell.empty() }) and every word in used { word == 0 }
}

spec fn in_use(slots: [Cell]) -> [Cell] { slots.filter(slot => slot != Cell.empty()) }

proof fn slots_make_table(index: Index, slots: [Cell], used: [u64], grain: Grain, rest: u64) {
  require index.fills(slots, used, grain, rest)

  claim is_table(in_use(slots), grain)
  claim every figure: Figure { figure.over(in_use(slots)) == figure.over(slots) }

  prove every j in 0..slots.size {
    every i in 0..j {
      slots[i] == Cell.empty() or slots[j] == Cell.empty() or slots[i].key.word < slots[j].key.word
    }
  } by {
    index_tells_apart(index, slots[i].key.word, slots[j].key.word)
  }
}

// The slots before `end` have been moved to `out`, and the others are as they were.
spec fn is_collected(
  old_slots: [Cell],
  slots: [Cell],
  old_out: [Cell],
  out: [Cell],
  end: Int,
) -> Bool {
  0 <= end
    and slots.size == old_slots.size
    and out == old_out + in_use(old_slots[..min(end, slots.size)])
    and every at in 0..slots.size {
      slots[at] == if at < end { Cell.empty() } else { old_slots[at] }
    }
}

proof fn skip_empty(
  old_slots: [Cell],
  slots: [Cell],
  old_out: [Cell],
  out: [Cell],
  start: Int,
  end: Int,
) {
  require is_collected(old_slots, slots, old_out, out, start), start <= end
  require every at in start..min(end, slots.size) { old_slots[at] == Cell.empty() }
  decreases end - start

  claim is_collected(old_slots, slots, old_out, out, end)

  if start < end { skip_empty(old_slots, slots, old_out, out, start, end - 1) }
}

spec fn from_bit(word: u64, bit: Int) -> u64 {
  if 0 <= bit < 64 { word & (u64.max_value() <<% bit) } else { 0 }
}

proof fn lowest_bit(whole: u64, bit: Int) {
  spec word = from_bit(whole, bit)
  spec next = word.trailing_zeros()

  require 0 <= bit <= 64

  claim bit <= next,
    every k in 0..64 {
      if bit <= k < next { not has_bit(whole, k) }
    }

  claim if word != 0 {
    has_bit(whole, next) and word & (word - 1) == from_bit(whole, next + 1)
  } by {
    cases next
  }
}
