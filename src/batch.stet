// Records that are waiting to be added up. They're dealt into shards by the top bits of their keys,
// which lets each core add up whole shards by itself.
part proofs/batch

import parallel
import ./cells { Cell, Record, Summand, are_bounds }
import ./figures { Figure }
import ./keys { Key }
import ./layout { Layout }
import ./numbering { Numbering, pattern_undoes_number }
import ./pool { Pool, block_size, list_in, max_items, max_lists, prefetch_next }

// How many cores can deal records at once.
const hand_count = 4

// The fewest records that are worth a hand of their own.
const min_share = 256

const min_shard_bits = 10
const max_shard_bits = 18

// Writing to more shards than this at once would miss the cache. Most have no keys, and don't
// count.
const max_used_shards = 8192

// This many are enough to share among cores.
const enough_shards = 256

// A bit for each of this many keys fits in a core's nearest cache.
const few_keys = 1 << 18

// A record in half the space. The number is that of its key's bits below the shard's.
internal data Packed { number: u32, amount: i32 }

const packed_bytes = 8

// The records that one core has dealt, with a list in each pool for each shard.
type Hand { packed: Pool<Packed>, wide: Pool<Record> }

// How a key is split into a shard and a number.
internal type Packing {
  // A key's shard is in its bits from this one up.
  internal readonly shift: Int where 0 <= it < 64,
  internal readonly shard_count: Int where 1 <= it <= max_lists,
  internal readonly numbering: Numbering,
}
  claim (@shard_count - 1) << @shift <= u64.max_value()
  claim @numbering.size == 0 or @numbering.mask() == (u64(1) << @shift) - 1

internal type Batch {
  internal readonly packing: Packing,
  hands: List<Hand> = [],
  internal readonly bytes: Int = 0,
}
  claim @hands.size <= hand_count, every hand in @hands { hand.is_dealt_by(@packing) }
  // So its counts and positions fit in 32 bits.
  claim @count() <= max_items, packed_bytes * @count() <= @bytes <= 2 * packed_bytes * @count()

internal spec fn Batch.all_records(self) -> [Record] { records_of(@hands, @packing) }

internal spec fn Batch.count(self) -> Int { @hands.sum(hand => hand.count()) }

internal spec fn Batch.packed_in(self, shard: Int) -> [Packed] { packed_in(@hands, shard) }

internal spec fn Batch.wide_in(self, shard: Int) -> [Record] { wide_in(@hands, shard) }

internal spec fn Packing.is_for(self, layout: Layout) -> Bool {
  layout.finest().mask >> @shift < @shard_count
    and (not @numbering.is_exact or @numbering.vouches_for(layout))
}

// Each of the cells is in this shard, and has a number.
internal spec fn Packing.numbers_all(self, cells: [Cell], shard: Int) -> Bool {
  every cell in cells {
    cell.key.word >> @shift == shard and @numbering.has(cell.key.word)
  }
}

// The record that was packed.
internal spec fn Packing.unpacked(self, shard: Int, item: Packed) -> Record {
  Record {
    key: Key { word: (u64.wrap(shard) <<% @shift) | @numbering.pattern_of(item.number) },
    amount: item.amount,
  }
}

internal spec fn Packing.all_unpacked(self, shard: Int, items: [Packed]) -> [Record] {
  items.map(item => @unpacked(shard, item))
}

internal spec fn Batch.records_in(self, shard: Int) -> [Record] {
  @packing.all_unpacked(shard, @packed_in(shard)) + @wide_in(shard)
}

internal spec fn is_shard_shift(shift: Int, layout: Layout) -> Bool {
  0 <= shift < 64 and 0 <= layout.bits - shift <= max_shard_bits
}

internal fn Batch.new(layout: Layout, shift: Int) -> Batch {
  proved require is_shard_shift(shift, layout)
  claim result.packing.is_for(layout)
  claim result.all_records() == [], result.count() == 0

  shard_count = 1 << (layout.bits - shift)
  Batch { packing: Packing { shift, shard_count, numbering: Numbering.empty() } }
}

// Chooses where shards end. That's between levels, and between classifications if it can be.
internal fn shard_shift(layout: Layout) -> Int {
  claim is_shard_shift(result, layout)

  var shift = max(layout.bits - min_shard_bits, 0), above: u64 = 0
  for axis in layout.axes {
    for mask in axis.depth_masks {
      bits = layout.bits - min((above | mask).trailing_zeros(), layout.bits)
      if bits > max_shard_bits or layout.pattern_count(above | mask) > max_used_shards {
        return shift
      }

      shift = min(shift, layout.bits - bits)
    }

    above |= axis.span
    if layout.pattern_count(above) >= enough_shards and layout.pattern_count(~above) <= few_keys {
      break
    }
  }

  shift
}

internal fn Batch.deal(edit self, layout: Layout, records: [Record]) {
  proved require @packing.is_for(layout),
    every record in records { record.key.word <= layout.finest().mask }
  proved require @count() + records.size <= max_items
  claim @packing.is_for(layout), @count() == (old self).count() + records.size
  claim every figure: Figure {
    figure.over(@all_records()) == figure.over((old self).all_records()) + figure.over(records)
  }

  // The first records show whether there are enough to be worth numbering.
  if @hands.is_empty()
      and Numbering.of(layout, (u64(1) << @packing.shift) - 1, records.size) is some(numbering) {
    @packing.numbering = numbering
  }

  share = max(records.size.ceil_div(hand_count), min_share)
  add_hands(edit @hands, records.size.ceil_div(share), @packing)
  wide_count = deal_shares(edit @hands, records, share, @packing)
  @bytes += packed_bytes * (records.size + wide_count)
}

fn add_hands(edit hands: List<Hand>, count: Int, packing: Packing) {
  proved require every hand in hands { hand.is_dealt_by(packing) }
  claim hands.size == max(old hands.size, count), have_dealt(old hands, hands, [], packing)

  while hands.size < count {
    invariant have_dealt(old hands, hands, [], packing)

    hands.push(Hand { packed: Pool(packing.shard_count), wide: Pool(packing.shard_count) })
  }
}

// Gives each hand a share of the records, and returns how many couldn't be packed.
fn deal_shares(edit hands: [Hand], records: [Record], share: Size, packing: Packing) -> Int {
  require share > 0, hands.size <= hand_count
  proved require records.size.ceil_div(share) <= hands.size,
    every hand in hands { hand.is_dealt_by(packing) }
  proved require hands.sum(hand => hand.count()) + records.size <= max_items
  proved require every record in records { record.key.word >> packing.shift < packing.shard_count }
  claim 0 <= result <= records.size, have_dealt(old hands, hands, records, packing)

  cuts = List.filled_by(hands.size + 1, at => min(at * share, records.size))
  var wide_counts = List<Size>.filled(hands.size, 0)
  parallel.each_index(hands.size, at => {
    invariant every each in 0..at { wide_counts[each] <= cuts[each + 1] - cuts[each] }

    wide_counts[at] = hands[at].deal(records[cuts[at]..cuts[at + 1]], packing)
  })

  proof shares_add_up(old hands, hands, records, cuts, packing, hands.size)
  var wide_count = 0
  for at, count in wide_counts {
    invariant 0 <= wide_count <= cuts[at]

    wide_count += count
  }

  wide_count
}

// Returns how many records couldn't be packed.
simd fn Hand.deal(edit self, records: [Record], packing: Packing) -> Size {
  proved require @can_take(records, packing)
  claim result <= records.size
  claim @has_dealt(old self, records, packing)

  // The hands are side by side, so cores that changed them in place would fight over cache lines.
  var hand = replace(edit self, Hand { packed: Pool(0), wide: Pool(0) })
  var items = [Packed { number: 0, amount: 0 }; block_size], wide_count: Size = 0, start = 0
  while start < records.size {
    invariant wide_count <= start <= records.size,
      hand.has_dealt(old self, records[..start], packing)

    block = records[start..min(start + block_size, records.size)]
    if pack(block, packing, edit items[..block.size]) {
      hand.push_packed(items[..block.size], block, packing)
    } else {
      hand.push_wide(block, packing)
      wide_count += block.size
    }

    start += block.size
  }

  self = hand
  wide_count
}

inline fn Hand.push_packed(edit self, items: [Packed], records: [Record], packing: Packing) {
  proved require @can_take(records, packing), packing.packs(records, items)
  claim @has_dealt(old self, records, packing)

  shift = packing.shift
  @packed.push_block(items, at => Int(records[at].key.word >> shift))
  prove packing.logged(@packed.log) == packing.logged(old @packed.log) + records
}

inline fn Hand.push_wide(edit self, records: [Record], packing: Packing) {
  proved require @can_take(records, packing)
  claim @has_dealt(old self, records, packing)

  shift = packing.shift
  @wide.push_block(records, at => Int(records[at].key.word >> shift))
  prove logged(@wide.log) == logged(old @wide.log) + records
}

// Returns false if one of the records doesn't fit.
inline fn pack(records: [Record], packing: Packing, edit items: [Packed]) -> Bool {
  require items.size == records.size
  claim never allocates
  claim if result { packing.packs(records, items) }

  numbering = packing.numbering
  for at, record in records {
    records.prefetch(at + block_size)
    number = numbering.number(record.key.word)
    if number >= numbering.size { return false }
    items[at] = Packed { number: u32(number), amount: i32.of(record.amount) else return false }
    proof record_unpacks(packing, record, items[at])
  }

  true
}

internal fn Batch.size_of(self, shard: Int) -> Size {
  proved require 0 <= shard < @packing.shard_count
  claim result == @records_in(shard).size

  var size = 0
  for at, hand in @hands {
    invariant size == packed_in(@hands[..at], shard).size + wide_in(@hands[..at], shard).size

    size += hand.packed.size_of(shard) + hand.wide.size_of(shard)
  }

  size
}

internal fn Batch.packed_chunks(self, shard: Int) -> List<[Packed]> {
  proved require 0 <= shard < @packing.shard_count
  claim result.flat_map(chunk => chunk) == @packed_in(shard)

  var chunks = List<[Packed]>()
  for hand in @hands { chunks.append(hand.packed.chunks(shard)) }

  chunks
}

internal fn Batch.wide_chunks(self, shard: Int) -> List<[Record]> {
  proved require 0 <= shard < @packing.shard_count
  claim result.flat_map(chunk => chunk) == @wide_in(shard)

  var chunks = List<[Record]>()
  for hand in @hands { chunks.append(hand.wide.chunks(shard)) }

  chunks
}

internal inline fn Packing.key(self, shard: Int, number: u32) -> Key {
  proved require 0 <= shard < @shard_count, @numbering.has_pattern(number)
  claim result == @unpacked(shard, Packed { number, amount: 0 }).key

  Key { word: (u64(shard) << @shift) | @numbering.pattern(number) }
}

internal fn Batch.records(self, shard: Int) -> List<Record> {
  proved require 0 <= shard < @packing.shard_count
  claim result == @records_in(shard)

  var records = List<Record>()
  records.reserve_exact(@size_of(shard))
  packed = @packed_chunks(shard)
  proof shard_has_its_records(self, shard)

  for at, chunk in packed {
    invariant records == @packing.all_unpacked(shard, packed[..at].flat_map(each => each))

    prefetch_next(packed, at)
    spec before = records
    for done, item in chunk {
      invariant records == before + @packing.all_unpacked(shard, chunk[..done])

      records.push(Record { key: @packing.key(shard, item.number), amount: item.amount })
    }
  }

  spec unpacked = records
  wide = @wide_chunks(shard)
  for at, chunk in wide {
    invariant records == unpacked + wide[..at].flat_map(each => each)

    prefetch_next(wide, at)
    records.extend(chunk)
  }

  records
}

internal fn Batch.clear(edit self) {
  claim @all_records() == [], @count() == 0, @bytes == 0, identical(@packing, old @packing)

  for edit hand in @hands {
    hand.packed.clear()
    hand.wide.clear()
  }

  @bytes = 0
}
