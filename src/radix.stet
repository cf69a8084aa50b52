// Adds up unsorted records or cells by key, on one core. It's a radix sort from the top bit down,
// which adds into an array as soon as the keys of a bucket differ in few enough bits to index one.
part proofs/radix

import ./bits {
  fields_order, is_above, is_within, mask_twice, pairs_order, shift_narrows, unions_are_within,
  up_to_highest, width_of, widths_join,
}
import ./cells { Cell, Summand, Total, add_to, is_added_at, read_ahead }
import ./figures { Figure, agree, have_records, is_table, is_table_of, tables_join }
import ./keys { Grain }
import ./marks { is_marked, mark, words_for }

// Up to this many items, an insertion sort is quicker than choosing an index.
const few_items = 12

// The array of 2^14 cells fits in a core's own cache.
const array_bits = 14

// Writing to more than 2^10 buckets at once would miss the cache.
const bucket_bits = 10

// Space that's kept from one call to the next. Between calls, every slot is empty.
internal type Adder {
  slots: List<Cell> = [],
  // A bit for each slot that's in use, so that collecting them can skip the rest.
  used: List<u64> = [],
}
  claim is_clear(@slots, @used)

internal fn Adder.new() -> Adder { Adder {} }

// Appends a cell for each key that the items have at this grain, in the order of the keys. Each
// level of the sort moves the items between their own space and the spare one, and overwrites both.
internal fn Adder.add_up<T: Summand + Plain>(
  edit self,
  edit items: [T],
  edit spare: [T],
  grain: Grain,
  edit out: List<Cell>,
) {
  proved require have_records(items), spare.size == items.size
  claim appends_table(old out, out, old items, grain)

  if items.size <= few_items { return add_up_by_insertion(items, grain, edit out) }

  varying = varying_bits(items) & grain.mask
  size_bits = items.size.bit_width()

  // The second limit keeps `used` from having many more words than there are items.
  index = Index(varying, min(array_bits, size_bits + 6))
  if index.mask == varying { return @add_up_in_array(items, grain, index, edit out) }

  buckets = Index(varying, min(bucket_bits, size_bits))
  ends = into_buckets(items, buckets, edit spare)
  spec sorted = spare
  var start = 0
  for at, end in ends {
    invariant start == buckets.before(old items, at).size
    invariant appends_table(old out, out, buckets.before(old items, at), grain)
    invariant start <= spare.size, every i in start..spare.size { identical(spare[i], sorted[i]) }

    spec before = out
    proof bucket_follows(buckets, old items, at)

    // allow(may-not-terminate): a bucket's keys vary in fewer bits, and there are only 64.
    if end > start {
      @add_up(edit spare[start..end], edit items[start..end], grain, edit out)
    }

    proof next_bucket(
      before[old out.size..],
      out[before.size..],
      old items,
      grain,
      buckets,
      varying,
      at,
    )
    start = end
  }
}

fn add_up_by_insertion<T: Summand + Plain>(items: [T], grain: Grain, edit out: List<Cell>) {
  proved require have_records(items)
  claim appends_table(old out, out, items, grain)

  start = out.size
  for done, item in items {
    invariant (old out).is_prefix_of(out), is_table(out[start..], grain)
    invariant every figure: Figure {
      if is_within(figure.mask, grain.mask) {
        figure.over(out) == figure.over(old out) + figure.over(items[..done])
      }
    }

    cell = Cell { ..item.cell(), key: item.cell().key.coarsened(grain) }
    var at = out.size
    while at > start and out[at - 1].key.word > cell.key.word { at -= 1 }
    if at > start and out[at - 1].key == cell.key {
      out[at - 1].add(cell)
    } else {
      out.insert(at, cell)
    }
  }
}

fn Adder.add_up_in_array<T: Summand + Plain>(
  edit self,
  items: [T],
  grain: Grain,
  index: Index,
  edit out: List<Cell>,
) {
  proved require have_records(items), items.size > 0
  proved require is_within(index.mask, grain.mask), vary_within(items, index.mask | ~grain.mask)
  claim appends_table(old out, out, items, grain)

  slot_count = index.size()
  word_count = words_for(slot_count)
  @slots.grow_to(slot_count, Cell.empty())
  @used.grow_to(word_count, 0)
  add_up_in_slots(
    items,
    grain,
    index,
    edit @slots[..slot_count],
    edit @used[..word_count],
    edit out,
  )
}

inline fn add_up_in_slots<T: Summand + Plain>(
  items: [T],
  grain: Grain,
  index: Index,
  edit slots: [Cell],
  edit used: [u64],
  edit out: List<Cell>,
) {
  proved require have_records(items), items.size > 0
  proved require is_within(index.mask, grain.mask), vary_within(items, index.mask | ~grain.mask)
  proved require slots.size == index.size(), slots.size <= 64 * used.size, is_clear(slots, used)
  claim appends_table(old out, out, items, grain)
  claim is_clear(slots, used)

  spec rest = items[0].cell().key.word & grain.mask & ~index.mask
  for done, item in items {
    invariant index.fills(slots, used, grain, rest)
    invariant agree(slots, items[..done], grain)

    cell = item.cell()
    at = index.of(cell.key.word)
    spec (old_slots, old_used) = (slots, used)
    add_to(edit slots, at, cell, grain)
    mark(edit used, at)
    proof rest_is_shared(items[0].cell().key.word, cell.key.word, index.mask, grain.mask)
    proof slot_takes_cell(index, old_slots, old_used, slots, used, cell, grain)
  }

  proof slots_make_table(index, slots, used, grain, rest)
  collect(edit slots, edit used, edit out)
}

// Moves out the cells of the marked slots, in order.
inline fn collect(edit slots: [Cell], edit used: [u64], edit out: List<Cell>) {
  proved require slots.size <= 64 * used.size
  proved require every at in 0..64 * used.size {
    is_marked(used, at) == (at < slots.size and slots[at] != Cell.empty())
  }

  claim out == old out + in_use(old slots)
  claim is_clear(slots, used)

  for word_at in 0..used.size {
    invariant every at in 0..used.size {
      used[at] == if at < word_at { 0 } else { (old used)[at] }
    }

    invariant is_collected(old slots, slots, old out, out, 64 * word_at)

    var word = replace(edit used[word_at], 0)
    spec whole = word
    spec var bit = 0
    while word != 0 {
      invariant 0 <= bit <= 64, word == from_bit(whole, bit)
      invariant is_collected(old slots, slots, old out, out, 64 * word_at + bit)

      spec at = 64 * word_at + word.trailing_zeros()
      proof lowest_bit(whole, bit)
      proof skip_empty(old slots, slots, old out, out, 64 * word_at + bit, at)
      prove is_marked(old used, at)
      out.push(replace(edit slots[word_at * 64 + word.trailing_zeros()], Cell.empty()))
      spec bit = word.trailing_zeros() + 1
      word &= word - 1
    }

    proof lowest_bit(whole, bit)
    proof skip_empty(old slots, slots, old out, out, 64 * word_at + bit, 64 * word_at + 64)
  }
}

// Writes the items in the order of their indexes, and returns where each index's items end.
fn into_buckets<T: Summand + Plain>(items: [T], index: Index, edit sorted: [T]) -> List<Int> {
  require sorted.size == items.size
  claim every item in items { index.place(item.cell().key.word) < result.size }
  claim every at, end in result {
    start = index.before(items, at).size
    start <= end <= sorted.size and identical(sorted[start..end], index.bucket(items, at))
  }

  var next = List.filled(index.size(), 0), start = 0
  for done, item in items {
    invariant every bucket, count in next { count == index.bucket(items[..done], bucket).size }
    invariant every each in items[..done] { index.place(each.cell().key.word) < next.size }

    next[index.of(item.cell().key.word)] += 1
  }

  for bucket in 0..next.size {
    invariant start == index.before(items, bucket).size
    invariant every each in 0..bucket { next[each] == index.before(items, each).size }
    invariant every each in bucket..next.size { next[each] == index.bucket(items, each).size }

    proof bucket_follows(index, items, bucket)
    start += replace(edit next[bucket], start)
  }

  prove every high in 0..=next.size {
    every low in 0..high {
      index.before(items, low).size + index.bucket(items, low).size
        <= index.before(items, high).size
    }
  } by {
    buckets_are_apart(index, items, low, high)
  }

  for done, item in items {
    invariant every bucket, end in next {
      first = index.before(items, bucket).size
      first <= end <= first + index.bucket(items, bucket).size <= sorted.size
        and identical(sorted[first..end], index.bucket(items[..done], bucket))
    }

    spec place = index.place(item.cell().key.word)
    prove index.bucket(items[..done], place).size < index.bucket(items, place).size
    edit at = next[index.of(item.cell().key.word)]
    sorted[at] = item
    at += 1
  }

  next
}

// The bits that are set in some of the keys and clear in others.
internal fn varying_bits<T: Summand + Plain>(items: [T]) -> u64 {
  claim vary_within(items, result)

  var in_any: u64 = 0, in_all = u64.max_value()
  for at, item in items {
    invariant every each in items[..at] {
      is_within(each.cell().key.word, in_any) and is_within(in_all, each.cell().key.word)
    }

    items.prefetch(at + read_ahead)
    in_any |= item.cell().key.word
    in_all &= item.cell().key.word
  }

  in_any & ~in_all
}

// Gathers some of a key's bits into a small number, keeping their order. A grain keeps one run of
// bits for each classification, so three are usually enough.
type Index { mask: u64, high: Run, middle: Run, low: Run, last: u64 where it < 1 << array_bits }
  claim @mask == @high.mask | (@middle.mask | @low.mask), are_stacked(@high, @middle, @low)
  claim @last == @high.of(@high.mask) | (@middle.of(@middle.mask) | @low.of(@low.mask))

type Run { mask: u64, shift: Int where 0 <= it < 64 }

// Takes the highest bits of `wanted`, up to `max_bits` of them in at most three runs.
fn Index.new(wanted: u64, max_bits: Int) -> Index {
  require 0 <= max_bits <= array_bits
  claim is_within(result.mask, wanted), is_above(result.mask, wanted & ~result.mask)

  first = top_run(wanted, max_bits)
  second = top_run(wanted & ~first, max_bits - width_of(first))
  third = top_run(wanted & ~(first | second), max_bits - width_of(first) - width_of(second))
  prove is_above(first, second), is_above(first, third), is_above(second, third) by {
    runs_descend(wanted, first, second, third)
  }

  low = Run.onto(third, 0)
  middle = Run.onto(second, low.of(third))
  prove is_above(first, middle.of(second)), is_above(first, low.of(third))
  high = Run.onto(first, middle.of(second) | low.of(third))
  prove is_above(first, second | third)
  prove are_stacked(high, middle, low)
  last = high.of(first) | (middle.of(second) | low.of(third))
  proof widths_join(middle.of(second), low.of(third))
  proof widths_join(high.of(first), middle.of(second) | low.of(third))
  prove last.bit_width() <= array_bits
  Index { mask: first | (second | third), high, middle, low, last }
}

// The word's highest run of ones, or as much of it as there's room for.
fn top_run(word: u64, room: Int) -> u64 {
  require 0 <= room <= array_bits
  claim width_of(result) <= room
  claim is_within(result, word), is_above(result, word & ~result)

  reach = up_to_highest(word)
  word & ~up_to_highest((reach & ~word) | (reach >> room))
}

// Moves the mask's bits down to just above those that the lower runs have gathered.
fn Run.onto(mask: u64, gathered: u64) -> Run {
  proved require is_above(mask, gathered)
  claim result.of(mask).bit_width() <= gathered.bit_width() + width_of(mask)
  claim result.mask == mask, result.is_whole(), is_above(result.of(mask), gathered)
  claim every high: u64 {
    if is_above(high, mask) { is_above(high, result.of(mask)) }
  }

  if mask == 0 { return Run { mask, shift: 0 } }
  proof run_fits(mask, gathered)
  Run { mask, shift: mask.trailing_zeros() - gathered.bit_width() }
}

inline fn Run.of(self, word: u64) -> u64 { (word & @mask) >> @shift }

fn Index.size(self) -> Int { Int(@last) + 1 }

inline fn Index.of(self, word: u64) -> Int {
  claim result == @place(word), 0 <= result <= @last

  proof place_is_in_range(self, word)
  Int(@high.of(word) | (@middle.of(word) | @low.of(word)))
}
