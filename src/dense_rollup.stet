// Adds up a table's cells into a coarser table's in two passes, each on all cores. The first counts
// the new cells, so that the second can write each one straight into its place.
//
// Masking leaves the bits above the highest one that it drops in order. Cells that agree in those
// bits are a group, and only have to be put in order among themselves.
import parallel
import ./cells { Cell, bounds_of, filled_in_parts, merged, read_ahead }
import ./keys { Grain }
import ./layout { Layout }
import ./marks { count_marks, mark, rank, ranks_of, words_for }
import ./numbering { Numbering, max_numbers }

const default_piece_size = 1 << 14

// With more marks than this for each cell, sorting is quicker.
const max_marks_per_cell = 256

type Plan { grain: Grain, group_mask: u64, within_group: Numbering, piece_size: Size }

// Takes cells whose keys the layout has. Returns none if they fill too little of their groups.
internal fn rolled_up_densely(
  layout: Layout,
  cells: [Cell],
  from: Grain,
  grain: Grain,
  piece_size: Size = default_piece_size,
) -> List<Cell>? {
  require piece_size > 0

  dropped = from.mask & ~grain.mask
  unordered = if dropped == 0 { 0 } else { u64.max_value() >> dropped.leading_zeros() }
  group_mask = grain.mask & ~unordered
  within_group = try Numbering.of(layout, grain.mask & unordered, cells.size)
  most_groups = min(layout.pattern_count(group_mask), cells.size)
  most_cells = most_groups * within_group.size
  if most_cells / max_marks_per_cell > cells.size { return none }

  // Each of a piece's cells could be in a group of its own, and their numbers have to fit in a u32.
  max_piece_size = max_numbers / within_group.size
  plan = Plan { grain, group_mask, within_group, piece_size: min(piece_size, max_piece_size) }
  if most_groups > 8 or most_cells * 32 > cells.size or cells.size <= piece_size {
    return plan.roll_up(cells)
  }

  // A group stays on one core, so these few are cut up, and their small results are merged.
  results = parallel.map(cells.chunks(cells.size.ceil_div(8)).list(), part => plan.roll_up(part))
  var sum = List<Cell>()
  for each in results { sum = merged(sum, each) }
  sum
}

fn Plan.roll_up(self, cells: [Cell]) -> List<Cell> {
  pieces = @pieces(cells)
  if @group_mask == @grain.mask {
    sizes = parallel.map(pieces, piece => count_groups(piece, @group_mask))
    return filled_in_parts(sizes, (at, edit out) => add_up_groups(pieces[at], @grain, edit out))
  }

  bounds = bounds_of(pieces.map(piece => piece.size))
  var places = List.filled(cells.size, u32(0))
  sizes =
    parallel.map_parts(edit places, bounds, (at, edit part) => @find_places(pieces[at], edit part))
  filled_in_parts(
    sizes,
    (at, edit out) => add_into(pieces[at], places[bounds[at]..bounds[at + 1]], @grain, edit out),
  )
}

// Cuts the cells between groups.
fn Plan.pieces(self, cells: [Cell]) -> List<[Cell]> {
  from cells

  var pieces = List<[Cell]>(), rest = cells
  while not rest.is_empty() {
    start = min(@piece_size, rest.size)
    group = rest[start - 1].key.word & @group_mask

    // A group is usually short, and each distant cell that's looked at is a cache miss.
    var reach = 8
    while rest.get(start + reach) is some(cell) and cell.key.word & @group_mask == group {
      reach *= 8
    }

    near = rest[start..].first_items(reach)
    end = start + near.partition_point(cell => cell.key.word & @group_mask == group)
    pieces.push(rest[..end])
    rest = rest[end..]
  }

  pieces
}

simd fn count_groups(cells: [Cell], group_mask: u64) -> Int {
  var count = 1, group = cells[0].key.word & group_mask
  for at, cell in cells {
    cells.prefetch(at + read_ahead)
    count += Int(replace(edit group, cell.key.word & group_mask) != group)
  }

  count
}

// Each group becomes one cell. Where one ends can't be predicted, so there's no branch for that.
simd fn add_up_groups(cells: [Cell], grain: Grain, edit out: [Cell]) {
  var sum = Cell { ..Cell.empty(), key: cells[0].key.coarsened(grain) }, place = 0
  for at, cell in cells {
    cells.prefetch(at + read_ahead)
    key = cell.key.coarsened(grain)
    is_new = Int(key != sum.key)
    place += is_new
    sum = Cell { key, records: sum.records & (is_new - 1), amount: sum.amount & i128(is_new - 1) }
    sum.add(cell)
    out[place] = sum
  }
}

// Finds which of the new cells each cell goes into, and returns how many there are.
simd fn Plan.find_places(self, cells: [Cell], edit places: [u32]) -> Int {
  require places.size == cells.size

  numbering = @within_group
  number_count = if numbering.high.mask == 0 {
    @number(cells, edit places, word => numbering.low.number(word))
  } else {
    @number(cells, edit places, word => numbering.number(word))
  }

  // Neighbors share a word of marks, and each would wait for the last, so four runs take turns.
  var marks = List.filled(words_for(number_count), u64(0))
  quarter = places.size / 4
  for at in 0..quarter {
    for k in 0..4 { mark(edit marks, places[at + k * quarter]) }
  }

  for number in places[4 * quarter..] { mark(edit marks, number) }
  ranks = ranks_of(marks)
  for edit place in places { place = u32(rank(ranks, place)) }
  count_marks(marks)
}

simd fn add_into(cells: [Cell], places: [u32], grain: Grain, edit out: [Cell]) {
  require places.size == cells.size

  for at, cell in cells {
    cells.prefetch(at + read_ahead)
    edit sum = out[places[at]]
    sum.key = cell.key.coarsened(grain)
    sum.add(cell)
  }
}

// Numbers each cell by its group's place in the piece, and then by its own within the group.
// Returns how many numbers those groups have.
inline fn Plan.number(
  self,
  cells: [Cell],
  edit numbers: [u32],
  within_group: fn(u64) -> Int,
) -> Int {
  var group = cells[0].key.word & @group_mask, base = 0
  for at, cell in cells {
    cells.prefetch(at + read_ahead)
    is_new = Int(replace(edit group, cell.key.word & @group_mask) != group)
    base += @within_group.size & -is_new
    numbers[at] = u32(base + within_group(cell.key.word))
  }

  base + @within_group.size
}
