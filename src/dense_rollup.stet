// Adds up a table's cells into a coarser table's in two passes, each on all cores. The first counts
// the new cells, so that the second can write each one straight into its place.
//
// Masking leaves the bits above the highest one that it drops in order. Cells that agree in those
// bits are a group, and only have to be put in order among themselves.
part proofs/dense_rollup

import parallel
import ./bits { fields_order, is_above, is_within, up_to_highest }
import ./cells { Cell, Total, add_to, are_bounds, bounds_of, cells_for, merged, read_ahead }
import ./figures {
  agree, have_records, is_boundary, is_in_order, is_table, is_table_of, last_cell_grows,
  table_grows,
}
import ./keys { Grain }
import ./layout { Layout }
import ./marks {
  count_marks, is_marked, mark, marks_below, number_with_rank, rank, ranks_are_in_order, ranks_of,
  words_for,
}
import ./numbering { Numbering, low_part_is_enough, max_numbers, numbers_are_in_order }

const default_piece_size = 1 << 14

// With more marks than this for each cell, sorting is quicker.
const max_marks_per_cell = 256

// A group stays on one core, so with no more groups than this, cutting the cells into eighths gives
// the cores at least as many pieces, and more even ones.
const few_groups = 8

// The eighths' results are merged on one core, so that only pays if the table shrinks this many
// times. Between them, they then have at most a quarter as many cells as went in.
const min_shrinkage = 32

type Plan { grain: Grain, group_mask: u64, within_group: Numbering, piece_size: Size where it > 0 }
  claim @piece_size * @within_group.size <= max_numbers
  claim is_above(@group_mask, @within_group.mask()),
    @grain.mask == @group_mask | @within_group.mask()

// The cells are in the order of their groups, and each has a number within its group.
spec fn Plan.suits(self, cells: [Cell]) -> Bool {
  have_records(cells)
    and is_in_order(cells, Grain { mask: @group_mask })
    and every cell in cells { @within_group.has(cell.key.word) }
}

// Takes cells whose keys the layout has. Returns none if they fill too little of their groups.
internal fn rolled_up_densely(
  layout: Layout,
  cells: [Cell],
  from: Grain,
  grain: Grain,
  piece_size: Size = default_piece_size,
) -> List<Cell>? {
  require piece_size > 0
  proved require is_table(cells, from), every cell in cells { layout.names(cell.key.word) }
  claim if result is some(built) { is_table_of(built, cells, grain) }

  dropped = from.mask & ~grain.mask
  unordered = up_to_highest(dropped)
  group_mask = grain.mask & ~unordered
  within_group = try Numbering.of(layout, grain.mask & unordered, cells.size)
  most_groups = min(layout.pattern_count(group_mask), cells.size)
  most_cells = most_groups * within_group.size
  if most_cells / max_marks_per_cell > cells.size { return none }

  // Each of a piece's cells could be in a group of its own, and their numbers have to fit in a u32.
  max_piece_size = max_numbers / within_group.size
  proof groups_are_in_order(cells, from, grain, unordered)
  plan = Plan { grain, group_mask, within_group, piece_size: min(piece_size, max_piece_size) }
  if most_groups > few_groups
      or most_cells * min_shrinkage > cells.size
      or cells.size <= piece_size {
    return plan.roll_up(cells)
  }

  plan.roll_up_in_eighths(cells)
}

// Cuts through the groups, and merges the small results.
fn Plan.roll_up_in_eighths(self, cells: [Cell]) -> List<Cell> {
  proved require @suits(cells)
  claim is_table_of(result, cells, @grain)

  cuts = List.filled_by(9, at => at * cells.size / 8)
  results = parallel.filled_by(8, at => @roll_up(cells[cuts[at]..cuts[at + 1]]))
  var sum = List<Cell>()
  for at, each in results {
    invariant is_table_of(sum, cells[..cuts[at]], @grain)

    prove is_table_of(each, cells[cuts[at]..cuts[at + 1]], @grain)
    prove cells[..cuts[at]] + cells[cuts[at]..cuts[at + 1]] == cells[..cuts[at + 1]]
    sum = merged(sum, each)
  }

  sum
}

fn Plan.roll_up(self, cells: [Cell]) -> List<Cell> {
  proved require @suits(cells)
  claim is_table_of(result, cells, @grain)

  cuts = @cuts(cells)
  if @group_mask == @grain.mask { return roll_up_groups(cells, cuts, @grain) }

  var places = List.filled(cells.size, u32(0))
  sizes = parallel.map_parts(edit places, cuts, (at, edit part) => {
    @find_places(piece(cells, cuts, at), edit part)
  })

  roll_up_into_places(cells, cuts, places, sizes, @grain)
}

fn roll_up_groups(cells: [Cell], cuts: [Int], grain: Grain) -> List<Cell> {
  proved require have_records(cells), is_in_order(cells, grain), are_cuts(cuts, cells, grain)
  claim is_table_of(result, cells, grain)

  sizes = parallel.filled_by(cuts.size - 1, at => count_groups(piece(cells, cuts, at), grain.mask))
  bounds = bounds_of(sizes)
  var built = cells_for(bounds)
  parallel.parts(edit built, bounds, (at, edit out) => {
    invariant every done in 0..at {
      is_table_of(built[bounds[done]..bounds[done + 1]], cells[cuts[done]..cuts[done + 1]], grain)
    }

    add_up_groups(piece(cells, cuts, at), grain, edit out)
  })

  proof parts_join(built, bounds, cells, cuts, grain, sizes.size)
  built
}

fn roll_up_into_places(
  cells: [Cell],
  cuts: [Int],
  places: [u32],
  sizes: [Int],
  grain: Grain,
) -> List<Cell> {
  proved require have_records(cells), are_cuts(cuts, cells, grain)
  proved require places.size == cells.size, sizes.size == cuts.size - 1
  proved require every at, size in sizes {
    size >= 0
      and are_places(places[cuts[at]..cuts[at + 1]], cells[cuts[at]..cuts[at + 1]], grain, size)
  }

  claim is_table_of(result, cells, grain)

  bounds = bounds_of(sizes)
  var built = cells_for(bounds)
  parallel.parts(edit built, bounds, (at, edit out) => {
    add_into(piece(cells, cuts, at), piece(places, cuts, at), grain, edit out)
  })

  proof parts_join(built, bounds, cells, cuts, grain, sizes.size)
  built
}

fn piece<T: Plain>(items: [T], cuts: [Int], at: Int) -> [T] {
  from items
  proved require 0 <= at < cuts.size - 1, 0 <= cuts[at] <= cuts[at + 1] <= items.size

  items[cuts[at]..cuts[at + 1]]
}

// Cuts the cells into pieces, between groups. Returns where each piece starts, and the last one
// ends.
fn Plan.cuts(self, cells: [Cell]) -> List<Int> {
  proved require @suits(cells)
  claim are_cuts(result, cells, @grain)
  claim every at in 1..result.size { @is_piece(cells, result[at - 1], result[at]) }

  var cuts: List<Int> = [0], end = 0
  while end < cells.size {
    decreases cells.size - end
    invariant every at in 1..cuts.size { @is_piece(cells, cuts[at - 1], cuts[at]) }
    invariant are_bounds(cuts, end), every cut in cuts { is_boundary(cells, cut, @grain) }

    start = min(end + @piece_size, cells.size)
    group = cells[start - 1].key.word & @group_mask

    // A group is usually short, and each distant cell that's looked at is a cache miss.
    var reach = 8
    while cells.get(start + reach) is some(cell) and cell.key.word & @group_mask == group {
      reach *= 8
    }

    near = cells[start..].first_items(reach)
    end = start + near.partition_point(cell => cell.key.word & @group_mask == group)
    proof group_ends(self, cells, end)
    cuts.push(end)
  }

  cuts
}

simd fn count_groups(cells: [Cell], group_mask: u64) -> Int {
  proved require cells.size > 0
  claim never allocates
  claim result == group_count(cells, group_mask)

  var count = 1, group = cells[0].key.word & group_mask
  for at, cell in cells {
    invariant count == group_count(cells[..max(at, 1)], group_mask),
      group == cells[max(at - 1, 0)].key.word & group_mask

    cells.prefetch(at + read_ahead)
    count += Int(replace(edit group, cell.key.word & group_mask) != group)
  }

  count
}

// Each group becomes one cell. Where one ends can't be predicted, so there's no branch for that.
simd fn add_up_groups(cells: [Cell], grain: Grain, edit out: [Cell]) {
  proved require cells.size > 0
  proved require have_records(cells),
    is_in_order(cells, grain),
    out.size == group_count(cells, grain.mask)
  claim never allocates
  claim is_table_of(out, cells, grain)

  var sum = Cell { ..Cell.empty(), key: cells[0].key.coarsened(grain) }, place = 0
  for at, cell in cells {
    invariant place + 1 == group_count(cells[..max(at, 1)], grain.mask), place >= 0
    invariant sum.key == cells[max(at - 1, 0)].key.coarsened(grain)
    invariant if at == 0 { sum.total() == Total {} } else { out.get(place) == sum }

    spec before = out[..(if at == 0 { 0 } else { place + 1 })]
    cells.prefetch(at + read_ahead)
    key = cell.key.coarsened(grain)
    is_new = Int(key != sum.key)
    place += is_new
    sum = Cell { key, records: sum.records & (is_new - 1), amount: sum.amount & i128(is_new - 1) }
    sum.add(cell)
    out[place] = sum
    proof last_cell_grows(before, out[..place + 1], cells[..at + 1], grain)
  }
}

// Finds which of the new cells each cell goes into, and returns how many there are.
simd fn Plan.find_places(self, cells: [Cell], edit places: [u32]) -> Int {
  proved require places.size == cells.size
  proved require @suits(cells)
  proved require @is_piece(cells, 0, cells.size)
  claim result >= 0, are_places(places, cells, @grain, result)

  numbering = @within_group
  prove every cell in cells {
    numbering.high.mask != 0
      or numbering.number_of(cell.key.word) == numbering.low.number_of(cell.key.word)
  } by {
    low_part_is_enough(numbering, cell.key.word)
  }

  number_count = if numbering.high.mask == 0 {
    @number(cells, edit places, word => numbering.low.number(word))
  } else {
    @number(cells, edit places, word => numbering.number(word))
  }

  spec numbers = places
  marks = marks_of(places, number_count)
  ranks = ranks_of(marks)
  for at in 0..places.size { places[at] = u32(rank(ranks, places[at])) }

  proof ranks_are_places(places, numbers, marks, cells, @grain)
  count_marks(marks)
}

// Neighbors share a word of marks, and each would wait for the last, so four runs take turns.
inline fn marks_of(numbers: [u32], number_count: Int) -> List<u64> {
  proved require number_count >= 0, every number in numbers { number < number_count }
  claim every number in numbers { is_marked(result, number) }
  claim are_only_for(result, numbers)

  var marks = List.filled(words_for(number_count), u64(0))
  quarter = numbers.size / 4
  for at in 0..quarter {
    invariant are_only_for(marks, numbers), have_taken_turns(marks, numbers, at, 0)

    for k in 0..4 {
      invariant are_only_for(marks, numbers), have_taken_turns(marks, numbers, at, k)

      mark(edit marks, numbers[at + k * quarter])
    }
  }

  for at in 4 * quarter..numbers.size { mark(edit marks, numbers[at]) }

  marks
}

simd fn add_into(cells: [Cell], places: [u32], grain: Grain, edit out: [Cell]) {
  spec is_ready = every cell in old out { cell == Cell.empty() }

  proved require places.size == cells.size
  proved require have_records(cells), are_places(places, cells, grain, out.size)
  claim never allocates
  claim if is_ready { is_table_of(out, cells, grain) }

  for at, cell in cells {
    invariant if is_ready { are_added(out, cells, places, grain, at) }

    cells.prefetch(at + read_ahead)
    add_to(edit out, places[at], cell, grain)
  }

  proof if is_ready { all_are_added(out, cells, places, grain) }
}

// Numbers each cell by its group's place in the piece, and then by its own within the group.
// Returns how many numbers those groups have.
inline fn Plan.number(
  self,
  cells: [Cell],
  edit numbers: [u32],
  within_group: fn(u64) -> Int,
) -> Int {
  proved require @suits(cells), numbers.size == cells.size
  proved require every cell in cells {
    if within_group(cell.key.word) returns number {
      number == @within_group.number_of(cell.key.word)
    }
  }

  proved require @is_piece(cells, 0, cells.size)

  claim are_in_key_order(numbers, cells, @grain)
  claim 0 <= result <= max_numbers, every number in numbers { number < result }

  var group = cells[0].key.word & @group_mask, base = 0
  for at, cell in cells {
    invariant group == cells[max(at - 1, 0)].key.word & @group_mask
    invariant every i in 0..at { @leads_up_to(cells[i], numbers[i], group, base) }
    invariant @has_numbered(cells, numbers, at)
    invariant 0 <= base <= (min(max(at, 1), @piece_size) - 1) * @within_group.size

    cells.prefetch(at + read_ahead)
    is_new = Int(replace(edit group, cell.key.word & @group_mask) != group)
    base += @within_group.size & -is_new
    numbers[at] = u32(base + within_group(cell.key.word))
  }

  proof numbers_follow_keys(self, cells, numbers)
  base + @within_group.size
}
