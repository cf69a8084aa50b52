// Totals a stream of records into the finest table, in memory that grows with the number of
// different keys and not with the number of records.
import parallel
import ./cells { Cell, Record, joined, merged }
import ./keys { Grain, Key }
import ./layout { ForeignKey, Layout }
import ./radix { Adder }
import ./tables { Table }

// Records are dealt into shards by the top bits of their keys as they arrive. That's the first pass
// of the sort, and it lets each core add up whole shards by itself.
const shard_bits = 10

// The fewest records that are added up at a time, which take 64 MB.
const default_batch_size = 1 << 22

type Shard { cells: List<Cell> = [], waiting: List<Record> = [] }

pub type Tally {
  layout: Frozen<Layout>,
  shift: Int where 0 <= it < 64,
  shards: List<Shard>,
  min_batch_size: Size,
  // How many more records may wait before they're added up.
  room: Int,
}

pub fn Tally.new(layout: Layout) -> Tally { Tally.in_batches(layout, default_batch_size) }

internal fn Tally.in_batches(layout: Layout, min_batch_size: Size) -> Tally {
  shift = max(layout.bits - shard_bits, 0)
  shards = List.filled(1 << (layout.bits - shift), Shard {})
  Tally { layout: Frozen.of(layout), shift, shards, min_batch_size, room: min_batch_size }
}

// Counts one record. To total only the number of records, any amount will do.
pub inline fn Tally.add(edit self, key: Key, amount: Int) fails ForeignKey {
  shard = key.word >> @shift
  if shard >= @shards.size { fail ForeignKey { key } }
  edit waiting = @shards[Int(shard)].waiting
  waiting.push(Record { key, amount })

  // The processor can't follow this many lists by itself, so it's told what will be written next.
  waiting.prefetch(waiting.size + 8)
  @room -= 1
  if @room <= 0 { @add_up_batch() }
}

fn Tally.add_up_batch(edit self) {
  finest = @layout.finest()
  @shards.parallel_each((_, edit shard) => shard.add_up(finest))

  // Each batch rewrites every cell, so batches grow with the table to keep the work linear.
  @room = max(@min_batch_size, 2 * @shards.sum(shard => shard.cells.size))
}

fn Shard.add_up(edit self, finest: Grain) {
  // The next batch reuses this one's memory, but no more, or sorted input would pile it up.
  @waiting.shrink_to_fit()
  if @waiting.is_empty() { return }
  var adder = Adder(), batch = List<Cell>()
  adder.add_up(@waiting, finest, edit batch)
  @waiting.clear()
  @cells = if @cells.is_empty() { batch } else { merged(@cells, batch) }
}

// The table at the finest grain. Keys are checked in full here, once for each cell, since one that
// names no category would be missing from its parent's children.
pub fn Tally.finish(take self) -> Table fails ForeignKey {
  @add_up_batch()
  var pieces = List<List<Cell>>()
  for edit shard in @shards { pieces.push(shard.cells.take()) }
  cells = joined(pieces)
  if parallel.find_where(cells, cell => not @layout.has(cell.key)) is some(at) {
    fail ForeignKey { key: cells[at].key }
  }

  Table(@layout, @layout.finest(), cells)
}
