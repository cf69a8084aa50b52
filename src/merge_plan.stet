// Adds a batch of records to the earlier batches' cells, in two passes over each shard. The first
// makes a plan, which has each shard's number of cells and their order, so that the second can
// write them in place.
part proofs/merge_plan

import parallel
import ./batch { Batch, Packing, shard_has_its_records, word_splits }
import ./bits { is_within }
import ./cells { Cell, Record, are_bounds, bounds_of, cells_for }
import ./figures { Figure, figure_needs_item, is_table, item_is_counted }
import ./keys { Grain, Key }
import ./layout { ForeignKey, Layout }
import ./marks { count_marks, marks_below, words_for }
import ./shard { is_marking, is_shard, is_sum, mark_shard, sort_shard, write_shard }

// With more words of marks than this for each item, a shard is sorted instead.
const max_words_per_item = 2

// A shard that isn't empty, and which of the earlier cells are in it.
type Shard { number: Size, start: Size, end: Size }

// How many cells a shard will have, or the cells themselves if it had to be sorted.
type Finding = marked(Size) | sorted(List<Cell>)

internal type MergePlan {
  shards: List<Shard>,
  findings: List<Finding>,
  // Each shard's marks, one after another.
  marks: List<u64>,
  mark_bounds: List<Int>,
}

// It was made from this batch and these cells.
internal spec fn MergePlan.is_of(self, batch: Batch, earlier: [Cell]) -> Bool {
  are_shards(@shards, batch, earlier)
    and @findings.size == @shards.size
    and @mark_bounds.size == @shards.size + 1
    and are_bounds(@mark_bounds, @marks.size)
    and every at, finding in @findings {
      finding.is_of(batch, @shards[at], earlier, @marks[@mark_bounds[at]..@mark_bounds[at + 1]])
    }
}

internal fn MergePlan.new(batch: Batch, earlier: [Cell]) -> MergePlan {
  proved require are_in_shards(earlier, batch.packing)
  claim result.is_of(batch, earlier)

  shards = shards_of(batch, earlier)
  words = words_for(batch.packing.numbering.size)
  mark_bounds = bounds_of(shards.map(shard => {
    item_count = batch.size_of(shard.number) + shard.end - shard.start
    if words <= max_words_per_item * item_count { words } else { 0 }
  }))

  var marks = List.filled(mark_bounds[shards.size], u64(0))
  findings = parallel.map_parts(
    edit marks,
    mark_bounds,
    (at, edit part) => shards[at].plan(batch, earlier, edit part),
  )
  MergePlan { shards, findings, marks, mark_bounds }
}

fn Shard.plan(self, batch: Batch, earlier: [Cell], edit marks: [u64]) -> Finding {
  proved require @is_of(batch, earlier)
  proved require marks.is_empty() or batch.packing.numbering.size <= 64 * marks.size
  claim if every word in old marks { word == 0 } { result.is_of(batch, self, earlier, marks) }

  if marks.size > 0 and mark_shard(batch, @number, earlier[@start..@end], edit marks) {
    :marked(count_marks(marks))
  } else {
    :sorted(sort_shard(batch, @number, earlier[@start..@end]))
  }
}

fn shards_of(batch: Batch, earlier: [Cell]) -> List<Shard> {
  proved require are_in_shards(earlier, batch.packing)
  claim are_shards(result, batch, earlier)

  shift = batch.packing.shift
  prove every j in 0..earlier.size {
    every i in 0..j { earlier[i].key.word >> shift <= earlier[j].key.word >> shift }
  }

  var shards = List<Shard>(), start = 0
  for number in 0..batch.packing.shard_count {
    invariant 0 <= start <= earlier.size,
      start == earlier.size or earlier[start].key.word >> shift >= number
    invariant are_in_turn(shards, batch, earlier),
      comes_next(shards, shards.size, number, start, batch)

    var end = start
    if earlier.get(start) is some(first) and first.key.word >> shift == number {
      end += earlier[start..].partition_point(cell => cell.key.word >> shift == number)
    }

    if end > start or batch.size_of(number) > 0 { shards.push(Shard { number, start, end }) }
    start = end
  }

  shards
}

// How many cells each shard will have.
fn MergePlan.sizes(self) -> List<Int> { @findings.map(finding => finding.size()) }

fn Finding.size(self) -> Size {
  match self {
    :marked(size) => size
    :sorted(cells) => cells.size
  }
}

internal fn MergePlan.cell_count(self) -> Size { bounds_of(@sizes())[@findings.size] }

internal fn MergePlan.is_mostly_sorted(self) -> Bool {
  sorted = @findings.sum(finding => if finding is :sorted(cells) { i128(cells.size) } else { 0 })
  sorted > @cell_count() / 2
}

internal fn MergePlan.add_up(self, batch: Batch, earlier: [Cell]) -> List<Cell> {
  proved require @is_of(batch, earlier)
  claim is_sum(
    result,
    batch.packing.select(batch.all_records(), 0, batch.packing.shard_count),
    earlier,
  )
  claim @has_made(result, batch.packing)

  bounds = bounds_of(@sizes())
  var cells = cells_for(bounds)
  parallel.parts(edit cells, bounds, (at, edit out) => {
    invariant every done in 0..at {
      part = cells[bounds[done]..bounds[done + 1]]
      @shards[done].has_cells(part, batch, earlier) and @has_made_shard(done, part, batch.packing)
    }

    @write(at, batch, earlier, edit out)
  })

  proof shards_join(cells, bounds, @shards, batch, earlier)
  prove every at in 0..bounds.size { bounds[at] == @bound(at) }
  cells
}

fn MergePlan.write(self, at: Int, batch: Batch, earlier: [Cell], edit out: [Cell]) {
  proved require @is_of(batch, earlier), 0 <= at < @shards.size
  proved require out.size == @findings[at].size()
  claim @shards[at].has_cells(out, batch, earlier), @has_made_shard(at, out, batch.packing)

  if @findings[at] is :sorted(cells) { return out.copy_from(cells) }
  Shard { number, start, end } = @shards[at]
  marks = @marks[@mark_bounds[at]..@mark_bounds[at + 1]]
  write_shard(batch, number, earlier[start..end], marks, edit out)
}

// Fails with the lowest key that the layout doesn't have, among the cells that `add_up` made.
internal fn MergePlan.check(self, layout: Layout, packing: Packing, cells: [Cell])
    fails ForeignKey {
  proved require @has_made(cells, packing), packing.is_for(layout)
  proved require every cell in cells { cell.key.word <= layout.finest().mask }
  claim succeeds == every cell in cells { layout.names(cell.key.word) }

  bounds = bounds_of(@sizes())
  prove every at in 0..bounds.size { bounds[at] == @bound(at) }
  foreign = parallel.filled_by(@shards.size, at => {
    @foreign_key(at, layout, packing, cells[bounds[at]..bounds[at + 1]])
  })

  for at, found in foreign {
    invariant every i in 0..bounds[at] { layout.names(cells[i].key.word) }

    if found is some(key) { fail ForeignKey { key } }
  }
}

// The first of a shard's keys that the layout doesn't have.
fn MergePlan.foreign_key(self, at: Int, layout: Layout, packing: Packing, cells: [Cell]) -> Key? {
  proved require @has_made_shard(at, cells, packing), packing.is_for(layout)
  proved require every cell in cells { cell.key.word <= layout.finest().mask }
  claim (result is none) == every cell in cells { layout.names(cell.key.word) }

  // An exact numbering has vouched for all but the shard's own bits, which any one cell has.
  if packing.numbering.is_exact
      and @findings[at] is :marked(_)
      and layout.has((try cells.first()).key) {
    prove every cell in cells { layout.names(cell.key.word) } by {
      shard_is_vouched_for(layout, packing, cells[0].key.word, cell.key.word)
    }

    return none
  }

  cells.first_where(cell => not layout.has(cell.key))?.key
}
