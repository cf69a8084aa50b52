// Totals a stream of records into the finest table, in memory that grows with the number of
// different keys and not with the number of records. The caller's core only lists the records as
// they arrive, and all the other work is shared among cores.
import ./batch { Batch, shard_shift }
import ./cells { Cell, Record, read_ahead }
import ./keys { Key }
import ./layout { ForeignKey, Layout }
import ./survey { Survey }
import ./tables { Table }

const cell_bytes = 32

// This is about 2^31 records at most, so they can be counted in 32 bits.
const max_batch_bytes = 16 << 30

// Tests make these small.
internal data Limits {
  // How many records are dealt at a time. Fewer wouldn't be worth waking the other cores for.
  arrivals: Size = 1 << 20,
  min_batch_bytes: Size = 64 << 20,
}

pub type Tally {
  layout: Frozen<Layout>,
  max_word: u64,
  limits: Limits,
  arrivals: List<Record> = [],
  batch: Batch,
  // The size in bytes at which the batch is next surveyed.
  batch_limit: Int,
  // The totals of the earlier batches.
  cells: List<Cell> = [],
}

pub fn Tally.new(layout: Layout) -> Tally {
  Tally.with_limits(layout, shard_shift(layout), Limits {})
}

internal fn Tally.with_limits(layout: Layout, shift: Int, limits: Limits) -> Tally {
  Tally {
    layout: Frozen.of(layout),
    max_word: layout.finest().mask,
    limits,
    batch: Batch(layout, shift),
    batch_limit: limits.min_batch_bytes,
  }
}

// Counts one record. To total only the number of records, any amount will do.
pub inline fn Tally.add(edit self, key: Key, amount: Int) fails ForeignKey {
  if key.word > @max_word { fail ForeignKey { key } }
  @arrivals.prefetch(@arrivals.size + read_ahead)
  @arrivals.push(Record { key, amount })
  if @arrivals.size >= @limits.arrivals { @make_room() }
}

fn Tally.make_room(edit self) {
  @batch.deal(@layout, @arrivals)
  @arrivals.clear()
  if @batch.bytes < @batch_limit { return }

  // Adding up rewrites every cell, so it's put off until it would save memory, unless the survey
  // has had to do most of the work already.
  survey = Survey(@batch, @cells)
  table_bytes = cell_bytes * survey.sizes().sum()
  if @batch.bytes >= min(2 * table_bytes, max_batch_bytes) or survey.is_mostly_sorted() {
    @cells = survey.add_up(@batch, @cells)
    @batch.clear()
  }

  growth = if survey.is_mostly_sorted() { 2 } else { 4 }
  @batch_limit = max(@limits.min_batch_bytes, min(growth * table_bytes, max_batch_bytes))
}

// The table at the finest grain. Keys are checked in full here, since one that names no category
// would be missing from its parent's children.
pub fn Tally.finish(take self) -> Table fails ForeignKey {
  @batch.deal(@layout, @arrivals.take())
  survey = Survey(@batch, @cells)
  cells = survey.add_up(@batch, @cells)
  survey.check(@layout, @batch.packing.numbering, cells)
  Table(@layout, @layout.finest(), cells)
}
