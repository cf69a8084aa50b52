// Finds a code's digits quickly, by making the code into a word.
import ./classification { Node }
import ./word_map { Entry, WordMap, spreader }

const max_short_size = 7

// A short code's word leads to its digits. A long code's word is only a hash, so it leads to the
// code's node, whose text has to be compared.
internal type CodeIndex { map: WordMap }

// Holds the code whole, below its size. It's never 0, and its top bit is clear.
inline fn short_word(code: [u8]) -> u64 { code.load_le64_padded() | (u64(code.size + 1) << 56) }

inline fn long_word(code: [u8]) -> u64 {
  var hash = u64(code.size) *% spreader
  for at in 0..code.size - 8 by 8 {
    hash ^= code.load_le64(at)
    hash = (hash *% spreader) ^ hash.mul_high(spreader)
  }

  (hash ^ code.load_le64(code.size - 8)) | (1 << 63)
}

internal fn CodeIndex.new(nodes: [Node], digits: [u64]) -> CodeIndex {
  entries = List.filled_by(nodes.size, at => {
    code = nodes[at].code
    if code.size > max_short_size { return Entry { word: long_word(code), value: u64(at) } }
    Entry { word: short_word(code), value: digits[at] }
  })

  CodeIndex { map: WordMap(entries) }
}

// Takes the lists that the index was made from. Returns none for a code that isn't in them, and
// also for the rare one that was left out, so the caller has to ask the tree before it refuses one.
internal inline fn CodeIndex.find(self, nodes: [Node], digits: [u64], code: Str) -> u64? {
  if code.size <= max_short_size { return @find_short(code) }
  at = Int(try @map.get(long_word(code)))
  if nodes[at].code == code { digits[at] } else { none }
}

// Returns none for any long code too.
internal inline fn CodeIndex.find_short(self, code: Str) -> u64? {
  if code.size > max_short_size { none } else { @map.get(short_word(code)) }
}
