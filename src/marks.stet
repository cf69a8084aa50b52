// A set of numbers, as a bit for each. Marking the number of each item's cell tells how many cells
// there are and where each one goes, so items can be added straight into a table with no sorting.

part proofs/marks

// A word of marks, and how many marks come before it.
internal type Ranks { marks: u64, before: Size }

internal fn words_for(number_count: Int) -> Int { number_count.ceil_div(64) }

internal spec fn is_marked(marks: [u64], number: Int) -> Bool {
  0 <= number < 64 * marks.size and has_bit(marks[number / 64], number % 64)
}

internal spec fn marks_below(marks: [u64], end: Int) -> Int {
  claim result >= 0

  if end <= 0 { 0 } else { marks_below(marks, end - 1) + Int(is_marked(marks, end - 1)) }
}

internal spec fn are_ranks(ranks: [Ranks], marks: [u64]) -> Bool {
  ranks.size == marks.size
    and every number in 0..64 * marks.size { rank_of(ranks, number) == marks_below(marks, number) }
}

internal inline fn mark(edit marks: [u64], number: Int) {
  proved require 0 <= number < 64 * marks.size
  claim every other: Int {
    is_marked(marks, other) == (other == number or is_marked(old marks, other))
  }

  marks[number >> 6] |= u64(1) << (number & 63)
}

internal simd fn count_marks(marks: [u64]) -> Size {
  claim result == marks_below(marks, 64 * marks.size)

  proof words_are_counted(marks, marks.size)
  marks.sum(word => word.count_ones())
}

internal simd fn ranks_of(marks: [u64]) -> List<Ranks> {
  claim are_ranks(result, marks)

  var ranks = List<Ranks>(), count: Size = 0
  ranks.reserve_exact(marks.size)
  for at, word in marks {
    invariant ranks.size == at, count == marks_below(marks, 64 * at)
    invariant every i, each in ranks {
      each.marks == marks[i] and each.before == marks_below(marks, 64 * i)
    }

    proof bits_are_counted(marks, at, 64)
    ranks.push(Ranks { marks: word, before: replace(edit count, count + word.count_ones()) })
  }

  prove every number in 0..64 * marks.size {
    rank_of(ranks, number) == marks_below(marks, number)
  } by {
    bits_are_counted(marks, number / 64, number % 64)
  }

  ranks
}

// How many smaller numbers are marked.
internal inline fn rank(ranks: [Ranks], number: Int) -> Int {
  proved require 0 <= number < 64 * ranks.size
  claim result == rank_of(ranks, number)

  word = ranks[number >> 6]
  word.before + (word.marks & ((u64(1) << (number & 63)) - 1)).count_ones()
}

// Calls `apply` with each index, its item and that item's place. A processor may hold back every
// read until it knows where the earlier writes go, so several places are found before any is
// written to.
internal inline fn each_placed<T: Plain>(
  items: [T],
  place_of: pure fn(T) -> Int,
  apply: fn(Int, T, Int),
) {
  var at = 0
  while at + 8 <= items.size {
    eight = items[at..at + 8]
    (a, b, c, d) = (place_of(eight[0]), place_of(eight[1]), place_of(eight[2]), place_of(eight[3]))
    (e, f, g, h) = (place_of(eight[4]), place_of(eight[5]), place_of(eight[6]), place_of(eight[7]))
    for k, place in [a, b, c, d, e, f, g, h] { apply(at + k, eight[k], place) }
    at += 8
  }

  for last in at..items.size { apply(last, items[last], place_of(items[last])) }
}
