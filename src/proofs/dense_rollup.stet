// Why each cell's place is that of its key among the new table's keys.
part of dense_rollup

proof fn groups_are_in_order(cells: [Cell], from: Grain, grain: Grain, unordered: u64) {
  spec group_mask = grain.mask & ~unordered

  require is_table(cells, from),
    is_within(from.mask & ~grain.mask, unordered),
    unordered & (unordered +% 1) == 0

  claim is_in_order(cells, Grain { mask: group_mask })
  claim is_above(group_mask, grain.mask & unordered) by bits
}

// The pieces between the cuts share no key at this grain.
spec fn are_cuts(cuts: [Int], cells: [Cell], grain: Grain) -> Bool {
  are_bounds(cuts, cells.size)
    and (every at in 1..cuts.size { cuts[at - 1] < cuts[at] })
    and every cut in cuts { is_boundary(cells, cut, grain) }
}

// Only a piece's first `piece_size` cells can start a group.
spec fn Plan.is_piece(self, cells: [Cell], start: Int, end: Int) -> Bool {
  0 <= start < end <= cells.size and every at in start + @piece_size..end {
    cells[at].key.word & @group_mask == cells[at - 1].key.word & @group_mask
  }
}

proof fn group_ends(plan: Plan, cells: [Cell], end: Int) {
  require plan.suits(cells), 0 < end <= cells.size
  require end == cells.size
    or cells[end - 1].key.word & plan.group_mask != cells[end].key.word & plan.group_mask

  claim is_boundary(cells, end, plan.grain)

  prove every i in 0..end {
    every j in end..cells.size {
      cells[i].key.word & plan.grain.mask < cells[j].key.word & plan.grain.mask
    }
  } by {
    prove cells[i].key.word & plan.group_mask < cells[j].key.word & plan.group_mask
  }
}

proof fn parts_join(
  built: [Cell],
  bounds: [Int],
  cells: [Cell],
  cuts: [Int],
  grain: Grain,
  count: Int,
) {
  require are_bounds(bounds, built.size),
    are_cuts(cuts, cells, grain),
    0 <= count < bounds.size,
    bounds.size == cuts.size
  require every at in 0..cuts.size - 1 {
    is_table_of(built[bounds[at]..bounds[at + 1]], cells[cuts[at]..cuts[at + 1]], grain)
  }

  claim is_table_of(built[..bounds[count]], cells[..cuts[count]], grain)

  if count > 0 {
    at = count - 1
    parts_join(built, bounds, cells, cuts, grain, at)
    table_grows(built[..bounds[at]], built[..bounds[count]], cells, cuts[at], cuts[at + 1], grain)
  }
}

spec fn group_count(cells: [Cell], mask: u64) -> Int {
  claim result >= min(cells.size, 1)

  if cells.size <= 1 { return cells.size }
  group_count(cells[..cells.size - 1], mask)
    + Int(cells[cells.size - 2].key.word & mask != cells[cells.size - 1].key.word & mask)
}

spec fn are_in_key_order(numbers: [u32], cells: [Cell], grain: Grain) -> Bool {
  numbers.size == cells.size and every i, a in cells {
    every j, b in cells {
      (numbers[i] < numbers[j]) == (a.key.word & grain.mask < b.key.word & grain.mask)
    }
  }
}

// They're in the order of the keys, and use every place in a table of this size.
spec fn are_places(places: [u32], cells: [Cell], grain: Grain, size: Int) -> Bool {
  are_in_key_order(places, cells, grain)
    and (every place in places { place < size })
    and every place in 0..size {
      any each in places { each == place }
    }
}

spec fn are_only_for(marks: [u64], numbers: [u32]) -> Bool {
  every number in 0..64 * marks.size {
    not is_marked(marks, number) or any each in numbers { each == number }
  }
}

// Each of the four runs has had `rounds` of its numbers marked, and the first `turns` one more.
spec fn have_taken_turns(marks: [u64], numbers: [u32], rounds: Int, turns: Int) -> Bool {
  quarter = numbers.size / 4
  every i, number in numbers {
    if i < rounds + Int(turns > 0)
        or 0 <= i - quarter < rounds + Int(turns > 1)
        or 0 <= i - 2 * quarter < rounds + Int(turns > 2)
        or 0 <= i - 3 * quarter < rounds + Int(turns > 3) {
      is_marked(marks, number)
    }
  }
}

proof fn ranks_are_places(
  places: [u32],
  numbers: [u32],
  marks: [u64],
  cells: [Cell],
  grain: Grain,
) {
  spec size = marks_below(marks, 64 * marks.size)

  require are_in_key_order(numbers, cells, grain),
    are_only_for(marks, numbers),
    places.size == numbers.size
  require every i, number in numbers {
    is_marked(marks, number) and places[i] == marks_below(marks, number)
  }

  claim are_places(places, cells, grain, size)

  prove every i, a in numbers {
    every j, b in numbers { (places[i] < places[j]) == (a < b) }
  } by {
    ranks_are_in_order(marks, a, b)
  }

  prove every place in 0..size {
    any each in places { each == place }
  } by {
    prove any each in numbers { each == number_with_rank(marks, place, 64 * marks.size) }
  }
}

// The cell is in this group, whose numbers start at `base`, or else in an earlier one.
spec fn Plan.leads_up_to(self, cell: Cell, number: Int, group: u64, base: Int) -> Bool {
  if cell.key.word & @group_mask == group {
    number == base + @within_group.number_of(cell.key.word)
  } else {
    number < base
  }
}

spec fn Plan.has_numbered(self, cells: [Cell], numbers: [u32], end: Int) -> Bool {
  end <= min(cells.size, numbers.size) and every j in 0..end {
    word = cells[j].key.word
    every i in 0..j {
      @leads_up_to(
        cells[i],
        numbers[i],
        word & @group_mask,
        numbers[j] - @within_group.number_of(word),
      )
    }
  }
}

proof fn numbers_follow_keys(plan: Plan, cells: [Cell], numbers: [u32]) {
  require plan.suits(cells),
    numbers.size == cells.size,
    plan.has_numbered(cells, numbers, cells.size)

  claim are_in_key_order(numbers, cells, plan.grain)

  prove every i, a in cells {
    every j, b in cells {
      (numbers[i] < numbers[j]) == (a.key.word & plan.grain.mask < b.key.word & plan.grain.mask)
    }
  } by {
    numbers_are_in_order(plan.within_group, a.key.word, b.key.word)
    fields_order(a.key.word, b.key.word, plan.group_mask, plan.within_group.mask())
  }
}

// The cells before `end` have been added into their places.
spec fn are_added(out: [Cell], cells: [Cell], places: [u32], grain: Grain, end: Int) -> Bool {
  0 <= end <= cells.size
    and places.size == cells.size
    and agree(out, cells[..end], grain)
    and every i, cell in cells {
      if out.get(places[i]) is some(sum) {
        (i >= end and sum == Cell.empty())
          or (sum.records > 0 and sum.key == cell.key.coarsened(grain))
      }
    }
}

proof fn all_are_added(out: [Cell], cells: [Cell], places: [u32], grain: Grain) {
  require are_places(places, cells, grain, out.size),
    are_added(out, cells, places, grain, cells.size)

  claim is_table_of(out, cells, grain)
}
