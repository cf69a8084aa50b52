// Why masked cells only have to be sorted within a run.
part of rollup

// If the grain keeps the highest bit that differs, those that lack it still come first.
proof fn halves_are_apart(cells: [Cell], grain: Grain, bit: u64, cut: Int) {
  require is_ascending(cells), cells.size > 1, 0 <= cut <= cells.size
  require bit == highest_bit(cells[0].key.word ^ cells[cells.size - 1].key.word)
  require cut == 0 or cells[cut - 1].key.word & bit == 0
  require cut == cells.size or cells[cut].key.word & bit != 0

  claim grain.mask & bit == 0 or is_boundary(cells, cut, grain)

  (first, last) = (cells[0].key.word, cells[cells.size - 1].key.word)
  middle = last & ~(bit -% 1)
  prove every cell in cells { is_on_its_side(cell.key.word, middle, bit, grain) } by {
    word_is_on_its_side(first, last, cell.key.word, bit, grain)
  }
}

spec fn is_on_its_side(word: u64, middle: u64, bit: u64, grain: Grain) -> Bool {
  (word & bit == 0) == (word < middle)
    and (grain.mask & bit == 0 or (word & grain.mask < middle & grain.mask) == (word < middle))
}

proof fn word_is_on_its_side(first: u64, last: u64, word: u64, bit: u64, grain: Grain) {
  require first <= word <= last, first != last, bit == highest_bit(first ^ last)

  claim is_on_its_side(word, last & ~(bit -% 1), bit, grain) by bits
}

// Two words stay in order if they differ above the unordered bits, or if none of those is kept.
spec fn stay_in_order(a: u64, b: u64, grain: Grain, varying: u64, unordered: u64) -> Bool {
  a & ~unordered <= b & ~unordered
    and (a & ~unordered == b & ~unordered or a & grain.mask < b & grain.mask)
    and (varying & grain.mask & unordered != 0 or a & grain.mask <= b & grain.mask)
}

proof fn masking_keeps_order(a: u64, b: u64, grain: Grain, varying: u64, unordered: u64) {
  require a <= b, is_within(a ^ b, varying)
  require is_within(varying & ~grain.mask, unordered), unordered & (unordered +% 1) == 0

  claim stay_in_order(a, b, grain, varying, unordered) by bits
}

spec fn all_stay_in_order(cells: [Cell], grain: Grain, varying: u64, unordered: u64) -> Bool {
  every j in 0..cells.size {
    every i in 0..j {
      stay_in_order(cells[i].key.word, cells[j].key.word, grain, varying, unordered)
    }
  }
}

proof fn masked_cells_stay_in_order(cells: [Cell], grain: Grain, varying: u64, unordered: u64) {
  require is_ascending(cells),
    vary_within(cells, varying),
    unordered == up_to_highest(varying & ~grain.mask)

  claim all_stay_in_order(cells, grain, varying, unordered)

  prove every j in 0..cells.size {
    every i in 0..j {
      stay_in_order(cells[i].key.word, cells[j].key.word, grain, varying, unordered)
    }
  } by {
    masking_keeps_order(cells[i].key.word, cells[j].key.word, grain, varying, unordered)
  }
}

proof fn run_ends(cells: [Cell], at: Int, grain: Grain, varying: u64, unordered: u64) {
  require all_stay_in_order(cells, grain, varying, unordered), 0 < at < cells.size
  require cells[at - 1].key.word & ~unordered != cells[at].key.word & ~unordered

  claim is_boundary(cells, at, grain)
}
