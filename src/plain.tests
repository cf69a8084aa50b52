// The slow and obvious way to add up, which the fast code is compared with, and inputs for both.
import random
import ./cells { Cell, Record }
import ./keys { Key }

pub fn plain_cells(records: [Record], mask: u64) -> List<Cell> {
  var totals = Map<u64, (Int, i128)>()
  for record in records {
    edit total = totals.get_or_insert(record.key.word & mask, (0, 0))
    total = (total.0 + 1, total.1 + record.amount)
  }

  totals.keys().sorted().map(word => {
    Cell { key: Key { word }, records: totals[word].0, amount: totals[word].1 }
  })
}

// A mask of a few runs of bits, anywhere in the word, or else of scattered bits or of all of them.
pub fn any_mask(edit rng: random.Rng) -> u64 {
  match rng.below(8) {
    0 => u64.max_value()
    1 => rng.next() & rng.next()
    else => {
      var mask: u64 = 0
      for _ in 0..rng.below(6) {
        mask |= ((u64(1) << rng.below(9)) - 1).rotate_left(rng.below(64))
      }

      mask
    }
  }
}

// Records whose keys have only bits of the mask, and often repeat, with amounts of every size.
pub fn any_records(edit rng: random.Rng, count: Size, mask: u64) -> List<Record> {
  shared = rng.next() & any_mask(edit rng)
  var records = List<Record>()
  for at in 0..count {
    is_repeat = at > 0 and rng.chance(0.3)
    word = if is_repeat { records[rng.below(at)].key.word } else { (rng.next() | shared) & mask }
    records.push(Record { key: Key { word }, amount: any_amount(edit rng) })
  }

  records
}

pub fn any_amount(edit rng: random.Rng) -> Int {
  match rng.below(5) {
    0 => Int.max_value()
    1 => Int.min_value()
    2 => Int.wrap(rng.next()) >> rng.below(64)
    else => rng.between(-1000, 1000)
  }
}
