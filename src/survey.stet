// Adds a batch of records to the earlier batches' cells, in two passes over each shard. The survey
// counts a shard's cells and finds their order, so that the second pass can write them in place.
import parallel
import ./batch { Batch }
import ./cells { Cell, Summand, bounds_of, filled_in_parts, merged }
import ./keys { Grain }
import ./layout { ForeignKey, Layout }
import ./marks { Ranks, count_marks, each_placed, mark, rank, ranks_of, words_for }
import ./numbering { Numbering }
import ./pool { prefetch_next }
import ./radix { Adder }

// With more words of marks than this for each item, a shard is sorted instead.
const max_words_per_item = 2

// A shard that isn't empty, and which of the earlier cells are in it.
type Shard { number: Size, start: Size, end: Size }

// How many cells a shard will have, or the cells themselves if it had to be sorted.
type Finding = marked(Size) | sorted(List<Cell>)

internal type Survey {
  shards: List<Shard>,
  findings: List<Finding>,
  // Each shard's marks, one after another.
  marks: List<u64>,
  mark_bounds: List<Int>,
}

// The total of one cell's packed records, in half the space of a cell. A batch has too few records
// to overflow it.
type Sum { number: u32 = 0, records: u32 = 0, amount: Int = 0 }

internal fn Survey.new(batch: Batch, earlier: [Cell]) -> Survey {
  shards = shards_of(batch, earlier)
  words = words_for(batch.packing.numbering.size)
  mark_bounds = bounds_of(shards.map(shard => {
    item_count = batch.size_of(shard.number) + shard.end - shard.start
    if words <= max_words_per_item * item_count { words } else { 0 }
  }))

  var marks = List.filled(mark_bounds[shards.size], u64(0))
  findings = parallel.map_parts(edit marks, mark_bounds, (at, edit part) => {
    Shard { number, start, end } = shards[at]
    if part.size > 0 and mark_shard(batch, number, earlier[start..end], edit part) {
      Finding.marked(count_marks(part))
    } else {
      Finding.sorted(sort_shard(batch, number, earlier[start..end]))
    }
  })

  Survey { shards, findings, marks, mark_bounds }
}

fn shards_of(batch: Batch, earlier: [Cell]) -> List<Shard> {
  var shards = List<Shard>(), start = 0
  for number in 0..batch.packing.shard_count {
    var end = start
    if earlier.get(start) is some(first) and first.key.word >> batch.packing.shift == number {
      end += earlier[start..].partition_point(
        cell => cell.key.word >> batch.packing.shift == number
      )
    }

    if end > start or batch.size_of(number) > 0 { shards.push(Shard { number, start, end }) }
    start = end
  }

  shards
}

// Returns false if a key has no number, which only a foreign one can lack.
simd fn mark_shard(batch: Batch, shard: Int, earlier: [Cell], edit marks: [u64]) -> Bool {
  each_chunk(batch.packed_chunks(shard), chunk => {
    each_placed(chunk, item => item.number, (_, number) => mark(edit marks, number))
  })

  var has_all = mark_items(earlier, batch.packing.numbering, edit marks)
  each_chunk(batch.wide_chunks(shard), chunk => {
    has_all &= mark_items(chunk, batch.packing.numbering, edit marks)
  })

  has_all
}

simd fn mark_items<T: Summand + Plain>(
  items: [T],
  numbering: Numbering,
  edit marks: [u64],
) -> Bool {
  var has_all = true
  each_placed(
    items,
    item => numbering.number(item.cell().key.word),
    (_, number) => {
      if number < numbering.size { mark(edit marks, number) } else { has_all = false }
    },
  )

  has_all
}

fn sort_shard(batch: Batch, shard: Int, earlier: [Cell]) -> List<Cell> {
  var adder = Adder(), cells = List<Cell>()
  adder.add_up(batch.records(shard), Grain { mask: u64.max_value() }, edit cells)
  if earlier.is_empty() { cells } else { merged(earlier, cells) }
}

// How many cells each shard will have.
internal fn Survey.sizes(self) -> List<Int> {
  @findings.map(finding => match finding {
    :marked(size) => size
    :sorted(cells) => cells.size
  })
}

internal fn Survey.is_mostly_sorted(self) -> Bool {
  2 * @findings.sum(finding => if finding is :sorted(cells) { cells.size } else { 0 })
    > @sizes().sum()
}

// Takes what the survey was made from.
internal fn Survey.add_up(self, batch: Batch, earlier: [Cell]) -> List<Cell> {
  filled_in_parts(bounds_of(@sizes()), (at, edit out) => {
    if @findings[at] is :sorted(cells) { return out.copy_from(cells) }
    Shard { number, start, end } = @shards[at]
    ranks = ranks_of(@marks[@mark_bounds[at]..@mark_bounds[at + 1]])
    write_packed(batch, number, ranks, edit out)
    add_items(earlier[start..end], batch.packing.numbering, ranks, edit out)
    each_chunk(
      batch.wide_chunks(number),
      chunk => add_items(chunk, batch.packing.numbering, ranks, edit out),
    )
  })
}

// A cell with no packed records gets its key later, from its other items.
simd fn write_packed(batch: Batch, shard: Int, ranks: [Ranks], edit out: [Cell]) {
  var sums = List.filled(out.size, Sum {})
  each_chunk(batch.packed_chunks(shard), chunk => {
    each_placed(
      chunk,
      item => rank(ranks, item.number),
      (item, place) => {
        edit sum = sums[place]
        sum = Sum {
          number: item.number,
          records: sum.records + 1,
          amount: sum.amount + item.amount,
        }
      },
    )
  })

  for at, sum in sums {
    out[at] = Cell {
      key: batch.packing.key(shard, sum.number),
      records: sum.records,
      amount: sum.amount,
    }
  }
}

simd fn add_items<T: Summand + Plain>(
  items: [T],
  numbering: Numbering,
  ranks: [Ranks],
  edit out: [Cell],
) {
  each_placed(
    items,
    item => rank(ranks, numbering.number(item.cell().key.word)),
    (item, place) => {
      out[place].key = item.cell().key
      out[place].add(item.cell())
    },
  )
}

// Fails with the lowest key that the layout doesn't have, among the cells that `add_up` made.
internal fn Survey.check(self, layout: Layout, numbering: Numbering, cells: [Cell])
    fails ForeignKey {
  bounds = bounds_of(@sizes())
  parallel.each_index(@shards.size, at => {
    // An exact numbering has vouched for all but the shard's own bits, which any one cell has.
    is_vouched_for = numbering.is_exact and @findings[at] is :marked(_)
    end = if is_vouched_for { bounds[at] + 1 } else { bounds[at + 1] }
    for cell in cells[bounds[at]..end] {
      if not layout.has(cell.key) { fail ForeignKey { key: cell.key } }
    }
  })
}

inline fn each_chunk<T: Plain>(chunks: [[T]], visit: fn([T])) {
  for at, chunk in chunks {
    prefetch_next(chunks, at)
    visit(chunk)
  }
}
