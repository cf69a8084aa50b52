// Adds up unsorted records or cells by key, on one core. It's a radix sort from the top bit down,
// which adds into an array as soon as the keys of a bucket differ in few enough bits to index one.
import ./cells { Cell, Summand, read_ahead }
import ./keys { Grain }

// Up to this many items, an insertion sort is quicker than choosing an index.
const few_items = 12

// The array of 2^14 cells fits in a core's own cache.
const array_bits = 14

// Writing to more than 2^10 buckets at once would miss the cache.
const bucket_bits = 10

// Space that's kept from one call to the next. Between calls, every slot is empty.
internal type Adder {
  slots: List<Cell> = [],
  // A bit for each slot that's in use, so that collecting them can skip the rest.
  used: List<u64> = [],
}

internal fn Adder.new() -> Adder { Adder {} }

// Appends a cell for each key that the items have at this grain, in the order of the keys.
internal fn Adder.add_up<T: Summand + Plain>(
  edit self,
  items: [T],
  grain: Grain,
  edit out: List<Cell>,
) {
  if items.size <= few_items { return add_up_by_insertion(items, grain, edit out) }

  varying = varying_bits(items) & grain.mask
  size_bits = items.size.bit_width()

  // The second limit keeps `used` from having many more words than there are items.
  index = Index(varying, min(array_bits, size_bits + 6))
  if index.mask == varying { return @add_up_in_array(items, grain, index, edit out) }

  (sorted, ends) = into_buckets(items, Index(varying, min(bucket_bits, size_bits)))
  var start = 0
  for end in ends {
    // allow(may-not-terminate): a bucket's keys vary in fewer bits, and there are only 64.
    if end > start { @add_up(sorted[start..end], grain, edit out) }
    start = end
  }
}

fn add_up_by_insertion<T: Summand + Plain>(items: [T], grain: Grain, edit out: List<Cell>) {
  start = out.size
  for item in items {
    cell = Cell { ..item.cell(), key: item.cell().key.coarsened(grain) }
    var at = out.size
    while at > start and out[at - 1].key.word > cell.key.word { at -= 1 }
    if at > start and out[at - 1].key == cell.key {
      out[at - 1].add(cell)
    } else {
      out.insert(at, cell)
    }
  }
}

fn Adder.add_up_in_array<T: Summand + Plain>(
  edit self,
  items: [T],
  grain: Grain,
  index: Index,
  edit out: List<Cell>,
) {
  word_count = index.size().ceil_div(64)
  @slots.grow_to(index.size(), Cell.empty())
  @used.grow_to(word_count, 0)
  edit slots = @slots[..index.size()]
  edit used = @used[..word_count]

  for item in items {
    cell = item.cell()
    at = index.of(cell.key.word)
    slots[at].key = cell.key.coarsened(grain)
    slots[at].add(cell)
    used[at >> 6] |= u64(1) << (at & 63)
  }

  for word_at in 0..word_count {
    var word = replace(edit used[word_at], 0)
    while word != 0 {
      out.push(replace(edit slots[word_at * 64 + word.trailing_zeros()], Cell.empty()))
      word &= word - 1
    }
  }
}

// Returns the items in the order of their indexes, and where each index's items end.
fn into_buckets<T: Summand + Plain>(items: [T], index: Index) -> (List<T>, List<Int>) {
  var next = List.filled(index.size(), 0), start = 0
  for item in items { next[index.of(item.cell().key.word)] += 1 }
  for edit count in next { start += replace(edit count, start) }

  var sorted = List.filled(items.size, items[0])
  for item in items {
    edit at = next[index.of(item.cell().key.word)]
    sorted[at] = item
    at += 1
  }

  (sorted, next)
}

// The bits that are set in some of the keys and clear in others.
internal fn varying_bits<T: Summand + Plain>(items: [T]) -> u64 {
  var in_any: u64 = 0, in_all = u64.max_value()
  for at, item in items {
    items.prefetch(at + read_ahead)
    in_any |= item.cell().key.word
    in_all &= item.cell().key.word
  }

  in_any & ~in_all
}

// A grain keeps one run of bits for each classification, so a few are usually enough.
const max_runs = 3

// Gathers some of a key's bits into a small number, keeping their order.
type Index { mask: u64, runs: [Run; max_runs] }

type Run { mask: u64, shift: Int where 0 <= it < 64 }

// Takes the highest bits of `wanted`, up to `max_bits` of them in `max_runs` runs.
fn Index.new(wanted: u64, max_bits: Int) -> Index {
  var runs = [Run { mask: 0, shift: 0 }; max_runs], mask: u64 = 0
  for edit run in runs {
    left = wanted & ~mask
    room = max_bits - mask.count_ones()
    if left == 0 or room == 0 { break }
    above = left.leading_zeros()
    width = min((~(left << above)).leading_zeros(), room)
    run.mask = ((u64(1) << width) - 1) << (64 - above - width)
    mask |= run.mask
  }

  // A run moves down over each lower bit that isn't taken.
  for edit run in runs {
    if run.mask != 0 {
      run.shift = (~mask & (run.mask - 1) & ~run.mask).count_ones()
    }
  }

  Index { mask, runs }
}

fn Index.size(self) -> Int { 1 << @mask.count_ones() }

inline fn Index.of(self, word: u64) -> Int {
  var index: u64 = 0
  for run in @runs { index |= (word & run.mask) >> run.shift }
  Int(index)
}
