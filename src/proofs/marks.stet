// Why counting a word's ones finds a number's rank, and why the marked numbers' ranks have no gaps.
part of marks

spec fn ones_below(word: u64, bit: Int) -> Int {
  if 0 <= bit < 64 { (word & ((u64(1) <<% bit) -% 1)).count_ones() } else { word.count_ones() }
}

internal spec fn rank_of(ranks: [Ranks], number: Int) -> Int {
  word = ranks.get(number / 64) else return 0
  word.before + ones_below(word.marks, number % 64)
}

proof fn next_bit_is_counted(word: u64, bit: Int) {
  require 0 <= bit < 64

  claim ones_below(word, bit + 1) == ones_below(word, bit) + Int(has_bit(word, bit)) by {
    cases bit
  }
}

proof fn bits_are_counted(marks: [u64], at: Int, bit: Int) {
  require 0 <= at < marks.size, 0 <= bit <= 64

  claim marks_below(marks, 64 * at + bit)
    == marks_below(marks, 64 * at) + ones_below(marks[at], bit)

  if bit > 0 {
    bits_are_counted(marks, at, bit - 1)
    next_bit_is_counted(marks[at], bit - 1)
  }
}

proof fn words_are_counted(marks: [u64], end: Int) {
  require 0 <= end <= marks.size

  claim marks_below(marks, 64 * end) == marks[..end].sum(word => word.count_ones())

  if end > 0 {
    words_are_counted(marks, end - 1)
    bits_are_counted(marks, end - 1, 64)
  }
}

internal proof fn rank_is_below_count(marks: [u64], number: Int) {
  require is_marked(marks, number)

  claim marks_below(marks, number) < marks_below(marks, 64 * marks.size)
}

internal proof fn ranks_are_in_order(marks: [u64], a: Int, b: Int) {
  require is_marked(marks, a), is_marked(marks, b)

  claim (marks_below(marks, a) < marks_below(marks, b)) == (a < b)
}

// The marked number that has this rank, among those below `end`.
internal spec fn number_with_rank(marks: [u64], place: Int, end: Int) -> Int {
  claim if 0 <= place < marks_below(marks, end) {
    is_marked(marks, result) and marks_below(marks, result) == place
  }

  if end <= 0 or marks_below(marks, end - 1) <= place {
    end - 1
  } else {
    number_with_rank(marks, place, end - 1)
  }
}
