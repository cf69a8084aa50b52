// Why each record that's dealt is in its own shard, once, however it's packed and whichever hand
// has it.
part of batch

// The item is what its own record packs into, in this shard.
internal spec fn Packing.fits(self, shard: Int, item: Packed) -> Bool {
  word = @unpacked(shard, item).key.word
  word >> @shift == shard
    and @numbering.has(word)
    and @numbering.has_pattern(item.number)
    and @numbering.number_of(word) == item.number
}

spec fn Packing.packs(self, records: [Record], items: [Packed]) -> Bool {
  items.size == records.size and every at, record in records { @packs_one(record, items[at]) }
}

// A shard that's too large for an Int wraps round, and is ruled out before the item is pushed.
spec fn Packing.packs_one(self, record: Record, item: Packed) -> Bool {
  shard = Int.wrap(record.key.word >> @shift)
  shard < 0 or (@unpacked(shard, item) == record and @fits(shard, item))
}

proof fn record_unpacks(packing: Packing, record: Record, item: Packed) {
  spec word = record.key.word

  require packing.numbering.has(word),
    item.number == packing.numbering.number_of(word),
    item.amount == record.amount

  claim packing.packs_one(record, item)

  pattern_undoes_number(packing.numbering, word)
  word_splits(word, packing.shift, packing.numbering.mask())
}

internal proof fn word_splits(word: u64, shift: Int, low: u64) {
  require 0 <= shift < 64, low == (u64(1) << shift) - 1

  claim (word >> shift) <<% shift == word & ~low, ((word >> shift) <<% shift) | (word & low) == word
}

spec fn Packing.logged(self, log: [(Int, Packed)]) -> [Record] {
  log.map(entry => @unpacked(entry.0, entry.1))
}

spec fn logged(log: [(Int, Record)]) -> [Record] { log.map(entry => entry.1) }

spec fn Hand.records(self, packing: Packing) -> [Record] {
  packing.logged(@packed.log) + logged(@wide.log)
}

spec fn Hand.count(self) -> Int { @packed.log.size + @wide.log.size }

spec fn Hand.is_dealt_by(self, packing: Packing) -> Bool {
  @packed.list_count() == packing.shard_count
    and @wide.list_count() == packing.shard_count
    and (every entry in @packed.log { packing.fits(entry.0, entry.1) })
    and every entry in @wide.log { entry.1.key.word >> packing.shift == entry.0 }
}

spec fn Hand.can_take(self, records: [Record], packing: Packing) -> Bool {
  @is_dealt_by(packing)
    and @count() + records.size <= max_items
    and every record in records { record.key.word >> packing.shift < packing.shard_count }
}

spec fn Hand.has_dealt(self, before: Hand, records: [Record], packing: Packing) -> Bool {
  @is_dealt_by(packing) and @count() == before.count() + records.size and every figure: Figure {
    figure.over(@records(packing)) == figure.over(before.records(packing)) + figure.over(records)
  }
}

spec fn records_of(hands: [Hand], packing: Packing) -> [Record] {
  hands.flat_map(hand => hand.records(packing))
}

spec fn have_dealt(before: [Hand], after: [Hand], records: [Record], packing: Packing) -> Bool {
  (every hand in after { hand.is_dealt_by(packing) })
    and after.sum(hand => hand.count()) == before.sum(hand => hand.count()) + records.size
    and every figure: Figure {
      figure.over(records_of(after, packing))
        == figure.over(records_of(before, packing)) + figure.over(records)
    }
}

proof fn shares_add_up(
  before: [Hand],
  after: [Hand],
  records: [Record],
  cuts: [Int],
  packing: Packing,
  count: Int,
) {
  require 0 <= count <= after.size,
    before.size == after.size,
    cuts.size == after.size + 1,
    are_bounds(cuts, records.size)
  require every at, hand in after {
    hand.has_dealt(before[at], records[cuts[at]..cuts[at + 1]], packing)
  }

  claim have_dealt(before[..count], after[..count], records[..cuts[count]], packing)

  if count > 0 {
    at = count - 1
    shares_add_up(before, after, records, cuts, packing, at)
    prove after[at].has_dealt(before[at], records[cuts[at]..cuts[at + 1]], packing)
    prove records[..cuts[count]] == records[..cuts[at]] + records[cuts[at]..cuts[at + 1]]
  }
}

spec fn packed_in(hands: [Hand], shard: Int) -> [Packed] {
  hands.flat_map(hand => list_in(hand.packed.log, shard))
}

spec fn wide_in(hands: [Hand], shard: Int) -> [Record] {
  hands.flat_map(hand => list_in(hand.wide.log, shard))
}

// The items whose shards are from `first` up to just before `end`.
internal spec fn Packing.select<T: Summand + Plain>(self, items: [T], first: Int, end: Int) -> [T] {
  items.filter(item => first <= item.cell().key.word >> @shift < end)
}

proof fn packed_list_is_shard(packing: Packing, log: [(Int, Packed)], shard: Int) {
  require every entry in log { packing.fits(entry.0, entry.1) }

  claim packing.select(packing.logged(log), shard, shard + 1)
    == packing.all_unpacked(shard, list_in(log, shard))
  claim every item in list_in(log, shard) { packing.fits(shard, item) }

  if log.size > 0 { packed_list_is_shard(packing, log[..log.size - 1], shard) }
}

proof fn wide_list_is_shard(packing: Packing, log: [(Int, Record)], shard: Int) {
  require every entry in log { entry.1.key.word >> packing.shift == entry.0 }

  claim packing.select(logged(log), shard, shard + 1) == list_in(log, shard)
  claim every record in list_in(log, shard) { record.key.word >> packing.shift == shard }

  if log.size > 0 { wide_list_is_shard(packing, log[..log.size - 1], shard) }
}

proof fn lists_are_shard(hands: [Hand], packing: Packing, shard: Int) {
  spec packed = packed_in(hands, shard)
  spec wide = wide_in(hands, shard)

  require every hand in hands { hand.is_dealt_by(packing) }

  claim every item in packed { packing.fits(shard, item) }
  claim every record in wide { record.key.word >> packing.shift == shard }
  claim packed.size + wide.size <= hands.sum(hand => hand.count())
  claim every figure: Figure {
    figure.over(packing.select(records_of(hands, packing), shard, shard + 1))
      == figure.over(packing.all_unpacked(shard, packed)) + figure.over(wide)
  }

  if hands.last() is some(last) {
    rest = hands[..hands.size - 1]
    lists_are_shard(rest, packing, shard)
    packed_list_is_shard(packing, last.packed.log, shard)
    wide_list_is_shard(packing, last.wide.log, shard)
    prove packing.all_unpacked(shard, packed)
      == packing.all_unpacked(shard, packed_in(rest, shard))
        + packing.all_unpacked(shard, list_in(last.packed.log, shard))
    prove packing.select(records_of(hands, packing), shard, shard + 1)
      == packing.select(records_of(rest, packing), shard, shard + 1)
        + packing.select(packing.logged(last.packed.log), shard, shard + 1)
        + packing.select(logged(last.wide.log), shard, shard + 1)
  }
}

internal proof fn shard_has_its_records(batch: Batch, shard: Int) {
  spec packing = batch.packing

  claim every item in batch.packed_in(shard) { packing.fits(shard, item) }
  claim every record in batch.records_in(shard) { record.key.word >> packing.shift == shard }
  claim batch.records_in(shard).size <= max_items
  claim every figure: Figure {
    figure.over(packing.select(batch.all_records(), shard, shard + 1))
      == figure.over(batch.records_in(shard))
  }

  lists_are_shard(batch.hands, packing, shard)
}
