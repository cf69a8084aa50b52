// Totals a stream of records into the finest table, in memory that grows with the number of
// different keys and not with the number of records. The caller's core only lists the records as
// they arrive, and all the other work is shared among cores.
part proofs/tally

import ./batch { Batch, is_shard_shift, shard_shift }
import ./cells { Cell, Record, Summand, read_ahead }
import ./figures { Figure, have_records, is_table, is_table_of, item_is_counted, key_is_shared }
import ./keys { Grain, Key }
import ./layout { ForeignKey, Layout }
import ./merge_plan { MergePlan, are_in_shards }
import ./shard { is_sum }
import ./tables { Table }

const cell_bytes = 32

// With these limits, a batch is proved to have too few records to overflow its 32-bit counts.
const max_batch_bytes = 16 << 30
const max_arrivals = 1 << 20

// Tests make these small.
internal data Limits {
  // How many records are dealt at a time. Fewer wouldn't be worth waking the other cores for.
  arrivals: Size = max_arrivals,
  min_batch_bytes: Size = 64 << 20,
} where arrivals <= max_arrivals, min_batch_bytes <= max_batch_bytes

pub type Tally {
  layout: Frozen<Layout>,
  max_word: u64,
  limits: Limits,
  arrivals: List<Record> = [],
  batch: Batch,
  // The size in bytes of the batch at which a merge is next planned.
  batch_limit: Int,
  // The totals of the earlier batches.
  cells: List<Cell> = [],
  // Every record so far.
  internal readonly added: ProofOnly<List<Record>> = proof_only([]),
}
  // Each record is in just one place: the arrivals, the batch or the cells.
  claim every figure: Figure {
    figure.over(@added)
      == figure.over(@arrivals) + figure.over(@batch.all_records()) + figure.over(@cells)
  }
  claim @max_word == @layout.finest().mask, every record in @added { record.key.word <= @max_word }
  claim is_table(@cells, Grain.whole()), @batch.packing.is_for(@layout)
  claim @arrivals.size <= max_arrivals,
    @batch.bytes <= max_batch_bytes,
    @batch_limit <= max_batch_bytes

pub fn Tally.new(layout: Layout) -> Tally {
  claim identical(result.layout, layout), result.added == []

  Tally.with_limits(layout, shard_shift(layout), Limits {})
}

internal fn Tally.with_limits(layout: Layout, shift: Int, limits: Limits) -> Tally {
  proved require is_shard_shift(shift, layout)
  claim identical(result.layout, layout), result.added == []

  Tally {
    layout: Frozen.of(layout),
    max_word: layout.finest().mask,
    limits,
    batch: Batch(layout, shift),
    batch_limit: limits.min_batch_bytes,
  }
}

// Counts one record. To total only the number of records, any amount will do.
pub inline fn Tally.add(edit self, key: Key, amount: Int) fails ForeignKey {
  claim succeeds or not @layout.names(key.word)
  claim @added == if succeeds { old @added + [Record { key, amount }] } else { old @added }
  claim identical(@layout, old @layout)

  if key.word > @max_word { fail ForeignKey { key } }
  if @arrivals.size >= @limits.arrivals { @make_room() }
  @arrivals.prefetch(@arrivals.size + read_ahead)
  @arrivals.push(Record { key, amount })
  @added = proof_only(@added + [Record { key, amount }])
}

fn Tally.make_room(edit self) {
  claim @arrivals.is_empty(), @added == old @added, identical(@layout, old @layout)

  proof keys_are_in_range(self)
  @batch.deal(@layout, @arrivals)
  @arrivals.clear()
  if @batch.bytes < @batch_limit { return }

  // Adding up rewrites every cell, so it's put off until it would save memory, unless the plan
  // has had to do most of the work already.
  plan = MergePlan(@batch, @cells)
  table_bytes = min(cell_bytes * plan.cell_count(), max_batch_bytes)
  if @batch.bytes >= min(2 * table_bytes, max_batch_bytes) or plan.is_mostly_sorted() {
    cells = plan.add_up(@batch, @cells)
    proof sum_has_every_record(cells, @added, @batch, @cells, @max_word)
    @cells = cells
    @batch.clear()
  }

  // A plan that sorts is always carried out, so the next is due as soon as it would save memory, at
  // twice the table's size. One that only marks is wasted if the table has grown too much by then,
  // so it waits twice as long, which leaves room for the table to double.
  growth = if plan.is_mostly_sorted() { 2 } else { 4 }
  @batch_limit = max(@limits.min_batch_bytes, min(growth * table_bytes, max_batch_bytes))
}

// The table at the finest grain. Keys are checked in full here, since one that names no category
// would be missing from its parent's children.
pub fn Tally.finish(take self) -> Table fails ForeignKey {
  claim succeeds == every record in @added { @layout.names(record.key.word) }
  claim if succeeds {
    identical(result.layout, @layout) and result.grain == @layout.finest()
  }

  claim if succeeds { is_table_of(result.cells, @added, result.grain) }

  proof keys_are_in_range(self)
  @batch.deal(@layout, @arrivals.take())
  plan = MergePlan(@batch, @cells)
  cells = plan.add_up(@batch, @cells)
  proof sum_has_every_record(cells, @added, @batch, @cells, @max_word)
  proof table_has_its_records_keys(cells, @added, @layout)
  plan.check(@layout, @batch.packing, cells)
  Table.finest(@layout, cells)
}
