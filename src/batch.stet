// Records that are waiting to be added up. They're dealt into shards by the top bits of their keys,
// which lets each core add up whole shards by itself.
import parallel
import ./cells { Record }
import ./keys { Key }
import ./layout { Layout }
import ./numbering { Numbering }
import ./pool { Pool, block_size, prefetch_next }

// How many cores can deal records at once.
const hand_count = 4

// The fewest records that are worth a hand of their own.
const min_share = 256

const min_shard_bits = 10
const max_shard_bits = 18

// Writing to more shards than this at once would miss the cache. Most have no keys, and don't
// count.
const max_used_shards = 8192

// This many are enough to share among cores.
const enough_shards = 256

// A bit for each of this many keys fits in a core's nearest cache.
const few_keys = 1 << 18

// A record in half the space. The number is that of its key's bits below the shard's.
internal data Packed { number: u32, amount: i32 }

// The records that one core has dealt, with a list in each pool for each shard.
type Hand { packed: Pool<Packed>, wide: Pool<Record> }

internal type Batch {
  // A key's shard is in its bits from this one up.
  internal readonly shift: Int where 0 <= it < 64,
  internal readonly shard_count: Size,
  internal readonly numbering: Numbering,
  hands: List<Hand> = [],
  internal readonly bytes: Int = 0,
}

internal fn Batch.new(layout: Layout, shift: Int) -> Batch {
  Batch { shift, shard_count: 1 << (layout.bits - shift), numbering: Numbering.empty() }
}

// Chooses where shards end. That's between levels, and between classifications if it can be.
internal fn shard_shift(layout: Layout) -> Int {
  var shift = max(layout.bits - min_shard_bits, 0), above: u64 = 0
  for axis in layout.axes {
    for mask in axis.depth_masks {
      bits = (above | mask).count_ones()
      if bits > max_shard_bits or layout.pattern_count(above | mask) > max_used_shards {
        return shift
      }

      shift = min(shift, layout.bits - bits)
    }

    above |= axis.span
    if layout.pattern_count(above) >= enough_shards and layout.pattern_count(~above) <= few_keys {
      break
    }
  }

  shift
}

// Takes records whose keys are no wider than the layout's.
internal fn Batch.deal(edit self, layout: Layout, records: [Record]) {
  // The first records show whether there are enough to be worth numbering.
  if @hands.is_empty()
      and Numbering.of(layout, (u64(1) << @shift) - 1, records.size) is some(numbering) {
    @numbering = numbering
  }

  share = max(records.size.ceil_div(hand_count), min_share)
  while @hands.size * share < records.size {
    @hands.push(Hand { packed: Pool(@shard_count), wide: Pool(@shard_count) })
  }

  var wide_counts = List.filled(@hands.size, 0)
  edit hands = @hands[..]
  parallel.each_index(records.size.ceil_div(share), at => {
    wide_counts[at] = hands[at].deal(records.chunk_up_to(at, share), @shift, @numbering)
  })

  @bytes += 8 * (records.size + wide_counts.sum())
}

// Returns how many records couldn't be packed.
simd fn Hand.deal(edit self, records: [Record], shift: Int, numbering: Numbering) -> Int {
  require 0 <= shift < 64

  // The hands are side by side, so cores that changed them in place would fight over cache lines.
  var packed = replace(edit @packed, Pool(0)), wide = replace(edit @wide, Pool(0))
  var items = [Packed { number: 0, amount: 0 }; block_size], wide_count = 0
  for block in records.chunks(block_size) {
    if pack(block, numbering, edit items[..block.size]) {
      packed.push_block(items[..block.size], at => Int(block[at].key.word >> shift))
    } else {
      wide.push_block(block, at => Int(block[at].key.word >> shift))
      wide_count += block.size
    }
  }

  self = Hand { packed, wide }
  wide_count
}

// Returns false if one of the records doesn't fit.
inline fn pack(records: [Record], numbering: Numbering, edit items: [Packed]) -> Bool {
  require items.size == records.size

  for at, record in records {
    records.prefetch(at + block_size)
    number = numbering.number(record.key.word)
    if number >= numbering.size { return false }
    items[at] = Packed { number: u32(number), amount: i32.of(record.amount) else return false }
  }

  true
}

internal fn Batch.size_of(self, shard: Int) -> Int {
  @hands.sum(hand => hand.packed.size_of(shard) + hand.wide.size_of(shard))
}

internal inline fn Batch.each_packed_chunk(self, shard: Int, visit: fn([Packed])) {
  for hand in @hands { each_chunk(hand.packed.chunks(shard), visit) }
}

internal inline fn Batch.each_wide_chunk(self, shard: Int, visit: fn([Record])) {
  for hand in @hands { each_chunk(hand.wide.chunks(shard), visit) }
}

inline fn each_chunk<T: Plain>(chunks: [[T]], visit: fn([T])) {
  for at, chunk in chunks {
    prefetch_next(chunks, at)
    visit(chunk)
  }
}

internal inline fn Batch.key(self, shard: Int, number: Int) -> Key {
  Key { word: (u64(shard) << @shift) | @numbering.pattern(number) }
}

internal fn Batch.records(self, shard: Int) -> List<Record> {
  var records = List<Record>()
  records.reserve_exact(@size_of(shard))
  @each_wide_chunk(shard, chunk => records.extend(chunk))
  @each_packed_chunk(shard, chunk => {
    for item in chunk {
      records.push(Record { key: @key(shard, item.number), amount: item.amount })
    }
  })

  records
}

internal fn Batch.clear(edit self) {
  for edit hand in @hands {
    hand.packed.clear()
    hand.wide.clear()
  }

  @bytes = 0
}
