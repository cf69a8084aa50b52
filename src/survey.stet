// Adds a batch of records to the earlier batches' cells, in two passes over each shard. The survey
// counts a shard's cells and finds their order, so that the second pass can write them in place.
import parallel
import ./batch { Batch }
import ./cells { Cell, bounds_of, filled_in_parts }
import ./layout { ForeignKey, Layout }
import ./marks { count_marks, words_for }
import ./numbering { Numbering }
import ./shard { mark_shard, sort_shard, write_shard }

// With more words of marks than this for each item, a shard is sorted instead.
const max_words_per_item = 2

// A shard that isn't empty, and which of the earlier cells are in it.
type Shard { number: Size, start: Size, end: Size }

// How many cells a shard will have, or the cells themselves if it had to be sorted.
type Finding = marked(Size) | sorted(List<Cell>)

internal type Survey {
  shards: List<Shard>,
  findings: List<Finding>,
  // Each shard's marks, one after another.
  marks: List<u64>,
  mark_bounds: List<Int>,
}

internal fn Survey.new(batch: Batch, earlier: [Cell]) -> Survey {
  shards = shards_of(batch, earlier)
  words = words_for(batch.packing.numbering.size)
  mark_bounds = bounds_of(shards.map(shard => {
    item_count = batch.size_of(shard.number) + shard.end - shard.start
    if words <= max_words_per_item * item_count { words } else { 0 }
  }))

  var marks = List.filled(mark_bounds[shards.size], u64(0))
  findings = parallel.map_parts(edit marks, mark_bounds, (at, edit part) => {
    Shard { number, start, end } = shards[at]
    if part.size > 0 and mark_shard(batch, number, earlier[start..end], edit part) {
      Finding.marked(count_marks(part))
    } else {
      Finding.sorted(sort_shard(batch, number, earlier[start..end]))
    }
  })

  Survey { shards, findings, marks, mark_bounds }
}

fn shards_of(batch: Batch, earlier: [Cell]) -> List<Shard> {
  var shards = List<Shard>(), start = 0
  for number in 0..batch.packing.shard_count {
    var end = start
    if earlier.get(start) is some(first) and first.key.word >> batch.packing.shift == number {
      end += earlier[start..].partition_point(
        cell => cell.key.word >> batch.packing.shift == number
      )
    }

    if end > start or batch.size_of(number) > 0 { shards.push(Shard { number, start, end }) }
    start = end
  }

  shards
}

// How many cells each shard will have.
internal fn Survey.sizes(self) -> List<Int> {
  @findings.map(finding => match finding {
    :marked(size) => size
    :sorted(cells) => cells.size
  })
}

internal fn Survey.is_mostly_sorted(self) -> Bool {
  2 * @findings.sum(finding => if finding is :sorted(cells) { cells.size } else { 0 })
    > @sizes().sum()
}

// Takes what the survey was made from.
internal fn Survey.add_up(self, batch: Batch, earlier: [Cell]) -> List<Cell> {
  filled_in_parts(bounds_of(@sizes()), (at, edit out) => {
    if @findings[at] is :sorted(cells) { return out.copy_from(cells) }
    Shard { number, start, end } = @shards[at]
    marks = @marks[@mark_bounds[at]..@mark_bounds[at + 1]]
    write_shard(batch, number, earlier[start..end], marks, edit out)
  })
}

// Fails with the lowest key that the layout doesn't have, among the cells that `add_up` made.
internal fn Survey.check(self, layout: Layout, numbering: Numbering, cells: [Cell])
    fails ForeignKey {
  bounds = bounds_of(@sizes())
  parallel.each_index(@shards.size, at => {
    // An exact numbering has vouched for all but the shard's own bits, which any one cell has.
    is_vouched_for = numbering.is_exact and @findings[at] is :marked(_)
    end = if is_vouched_for { bounds[at] + 1 } else { bounds[at + 1] }
    for cell in cells[bounds[at]..end] {
      if not layout.has(cell.key) { fail ForeignKey { key: cell.key } }
    }
  })
}
