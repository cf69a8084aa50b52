// Finds a code's digits quickly, by making the code into a word.
import ./classification { Node }
import ./word_map { Entry, WordMap, spreader }

const max_short_size = 7

// A short code's word leads to its digits. A long code's word is only a hash, so it leads to the
// code's node, whose text has to be compared.
internal type CodeIndex { map: WordMap }

// Holds the code whole, below its size. It's never 0, and its top bit is clear.
inline fn short_word(code: [u8]) -> u64 { code.load_le64_padded() | (u64(code.size + 1) << 56) }

proof fn short_words_differ(a: [u8], b: [u8]) {
  require a.size <= max_short_size, b.size <= max_short_size, short_word(a) == short_word(b)

  claim a == b

  // The word gives back the size and each byte.
  short_word_holds_code(a)
  short_word_holds_code(b)
}

proof fn short_word_holds_code(code: [u8]) {
  require code.size <= max_short_size

  claim short_word(code) >> 56 == code.size + 1
  claim every at in 0..code.size { u8.wrap(short_word(code) >> (8 * at)) == code[at] } by {
    cases at
  }
}

inline fn long_word(code: [u8]) -> u64 {
  require code.size > max_short_size
  claim is_long(result)

  var hash = u64(code.size) *% spreader
  for at in 0..code.size - 8 by 8 {
    hash ^= code.load_le64(at)
    hash = (hash *% spreader) ^ hash.mul_high(spreader)
  }

  (hash ^ code.load_le64(code.size - 8)) | (1 << 63)
}

spec fn is_long(word: u64) -> Bool { word >> 63 == 1 }

// One of the nodes has this code and these digits.
internal spec fn is_listed(nodes: [Node], digits: [u64], code: Str, found: u64) -> Bool {
  any at, node in nodes { node.code == code and digits.get(at) == found }
}

spec fn is_entry_for(entry: Entry, nodes: [Node], digits: [u64]) -> Bool {
  if is_long(entry.word) { return entry.value < nodes.size }
  any at, node in nodes {
    node.code.size <= max_short_size
      and entry.word == short_word(node.code)
      and digits.get(at) == entry.value
  }
}

internal spec fn CodeIndex.is_for(self, nodes: [Node], digits: [u64]) -> Bool {
  every entry in @map.entries() { is_entry_for(entry, nodes, digits) }
}

internal fn CodeIndex.new(nodes: [Node], digits: [u64]) -> CodeIndex {
  require nodes.size > 0, digits.size == nodes.size
  claim result.is_for(nodes, digits)

  entries = List.filled_by(nodes.size, at => {
    code = nodes[at].code
    if code.size > max_short_size { return Entry { word: long_word(code), value: u64(at) } }
    Entry { word: short_word(code), value: digits[at] }
  })

  CodeIndex { map: WordMap(entries) }
}

// Takes the lists that the index was made from. Returns none for a code that isn't in them, and
// also for the rare one that was left out, so the caller has to ask the tree before it refuses one.
internal inline fn CodeIndex.find(self, nodes: [Node], digits: [u64], code: Str) -> u64? {
  proved require @is_for(nodes, digits), digits.size == nodes.size
  claim if result is some(found) { is_listed(nodes, digits, code, found) }

  proof short_code_is_listed(self, nodes, digits, code)
  if code.size <= max_short_size { return @find_short(code) }
  at = Int(try @map.get(long_word(code)))
  if nodes[at].code == code { digits[at] } else { none }
}

// Returns none for any long code too.
internal inline fn CodeIndex.find_short(self, code: Str) -> u64? {
  if code.size > max_short_size { none } else { @map.get(short_word(code)) }
}

internal proof fn short_code_is_listed(index: CodeIndex, nodes: [Node], digits: [u64], code: Str) {
  require index.is_for(nodes, digits)

  claim if index.find_short(code) is some(found) { is_listed(nodes, digits, code, found) }

  if code.size <= max_short_size {
    short_word_holds_code(code)

    // No other short code has the same word.
    prove every node in nodes {
      if node.code.size <= max_short_size and short_word(node.code) == short_word(code) {
        node.code == code
      }
    } by {
      short_words_differ(node.code, code)
    }
  }
}
