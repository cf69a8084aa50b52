// A set of numbers, as a bit for each. Marking the number of each item's cell tells how many cells
// there are and where each one goes, so items can be added straight into a table with no sorting.

// A word of marks, and how many marks come before it.
internal type Ranks { marks: u64, before: Size }

internal fn words_for(number_count: Int) -> Int { number_count.ceil_div(64) }

internal spec fn is_marked(marks: [u64], number: Int) -> Bool {
  0 <= number < 64 * marks.size and has_bit(marks[number / 64], number % 64)
}

internal inline fn mark(edit marks: [u64], number: Int) {
  claim every other: Int {
    is_marked(marks, other) == (other == number or is_marked(old marks, other))
  }

  marks[number >> 6] |= u64(1) << (number & 63)
}

internal simd fn count_marks(marks: [u64]) -> Int { marks.sum(word => word.count_ones()) }

internal simd fn ranks_of(marks: [u64]) -> List<Ranks> {
  var count: Size = 0
  marks.map(word => Ranks { marks: word, before: replace(edit count, count + word.count_ones()) })
}

// How many smaller numbers are marked.
internal inline fn rank(ranks: [Ranks], number: Int) -> Int {
  word = ranks[number >> 6]
  word.before + (word.marks & ((u64(1) << (number & 63)) - 1)).count_ones()
}

// Calls `apply` with each item and its place. A processor may hold back every read until it knows
// where the earlier writes go, so several places are found before any is written to.
internal inline fn each_placed<T: Plain>(items: [T], place_of: fn(T) -> Int, apply: fn(T, Int)) {
  whole = items.size - items.size % 8
  for at in 0..whole by 8 {
    eight = items[at..at + 8]
    (a, b, c, d) = (place_of(eight[0]), place_of(eight[1]), place_of(eight[2]), place_of(eight[3]))
    (e, f, g, h) = (place_of(eight[4]), place_of(eight[5]), place_of(eight[6]), place_of(eight[7]))
    for k, place in [a, b, c, d, e, f, g, h] { apply(eight[k], place) }
  }

  for item in items[whole..] { apply(item, place_of(item)) }
}
