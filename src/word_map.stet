// A fixed map from words to words, by a perfect hash, so a lookup takes no search. The word picks a
// bucket, and each bucket has a multiplier that was chosen to send its words to slots of their own.
import random

// 2^64 divided by the golden ratio.
internal const spreader: u64 = 0x9e37_79b9_7f4a_7c15

// A bucket that doesn't fit in this many tries is left out.
const max_tries = 1000

internal data Entry { word: u64, value: u64 }

internal type WordMap { multipliers: List<u64>, slots: List<Entry> }
  where multipliers.size > 0, slots.size > 0

internal spec fn WordMap.entries(self) -> [Entry] { @slots }

// An entry is almost never left out, unless its word is repeated or is 0, which no multiplier
// moves.
internal fn WordMap.new(entries: [Entry]) -> WordMap {
  require entries.size > 0
  claim every entry in result.entries() { entries.has(entry) }

  // A free slot holds a copy of a real entry, so no word has to be set aside to mark one.
  slot_count = entries.size + entries.size / 8 + 16
  var map = WordMap {
    multipliers: List.filled(slot_count / 4, u64(0)),
    slots: List.filled(slot_count, entries[0]),
  }

  var buckets = List.filled(map.multipliers.size, List<Entry>())
  for entry in entries {
    invariant every bucket in buckets {
      every each in bucket { entries.has(each) }
    }

    buckets[map.bucket_of(entry.word)].push(entry)
  }

  // The largest buckets go first, while most slots are free.
  buckets.sort_by_int(bucket => -bucket.size)
  var is_taken = List.filled(slot_count, false), rng = random.new(0)
  for bucket in buckets {
    if bucket.is_empty() { break }
    for _ in 0..max_tries {
      if map.try_to_place(bucket, rng.next() | 1, edit is_taken) { break }
    }
  }

  map
}

// Changes nothing unless the multiplier gives each of the bucket's words a free slot.
fn WordMap.try_to_place(
  edit self,
  bucket: [Entry],
  multiplier: u64,
  edit is_taken: [Bool],
) -> Bool {
  require bucket.size > 0, is_taken.size == @slots.size
  claim every slot in @slots { (old @slots).has(slot) or bucket.has(slot) }

  for at, entry in bucket {
    if replace(edit is_taken[@slot_of(entry.word, multiplier)], true) {
      for earlier in bucket[..at] { is_taken[@slot_of(earlier.word, multiplier)] = false }
      return false
    }
  }

  @multipliers[@bucket_of(bucket[0].word)] = multiplier
  for entry in bucket { @slots[@slot_of(entry.word, multiplier)] = entry }
  true
}

inline fn WordMap.bucket_of(self, word: u64) -> Int {
  Int((word *% spreader).mul_high(u64(@multipliers.size)))
}

inline fn WordMap.slot_of(self, word: u64, multiplier: u64) -> Int {
  Int((word *% multiplier).mul_high(u64(@slots.size)))
}

// As an entry may have been left out, none means that the caller has to look in a slower way.
internal inline fn WordMap.get(self, word: u64) -> u64? {
  claim if result is some(value) { @entries().has(Entry { word, value }) }

  entry = @slots[@slot_of(word, @multipliers[@bucket_of(word)])]
  if entry.word == word { entry.value } else { none }
}
