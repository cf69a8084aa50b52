// The rows of a table. A list of cells is always in the order of its keys, with no key twice.
import parallel
import ./bits { is_within }
import ./figures { Figure, is_ascending, is_table, is_total_in }
import ./keys { Grain, Key }

// How many items ahead a loop asks for memory. Most of the time would otherwise go on waiting for
// it.
internal const read_ahead = 160

// Amounts are added up in 128 bits, which 2^63 records can't overflow in any order of adding.
pub data Total { records: Int = 0, amount: i128 = 0 }

pub inline fn Total.plus(self, other: Total) -> Total {
  claim result.records == @records + other.records, result.amount == @amount + other.amount

  Total {
    records: @records.checked_add(other.records) else too_many_records(),
    amount: @amount.checked_add(other.amount) else too_many_records(),
  }
}

fn too_many_records() -> never { panic("a total has fewer than 2^63 records") }

// The fields are side by side, and not in a Total, so that a cell takes 32 bytes with no padding.
pub data Cell { key: Key, records: Int, amount: i128 }

pub fn Cell.total(self) -> Total { Total { records: @records, amount: @amount } }

internal fn Cell.empty() -> Cell { Cell { key: Key.blank(), records: 0, amount: 0 } }

internal inline fn Cell.add(edit self, other: Cell) {
  claim @key == old @key,
    @records == old @records + other.records,
    @amount == old @amount + other.amount

  sum = @total().plus(other.total())
  (@records, @amount) = (sum.records, sum.amount)
}

// Adds a cell into one of a coarser list, which is either empty or already has the right key.
internal inline fn add_to(edit sums: [Cell], at: Int, cell: Cell, grain: Grain) {
  proved require 0 <= at < sums.size
  claim is_added_at(old sums, sums, at, cell, grain)

  edit sum = sums[at]
  sum.key = cell.key.coarsened(grain)
  sum.add(cell)
  proof cell_is_added(old sums, sums, at, cell, grain)
}

proof fn cell_is_added(before: [Cell], after: [Cell], at: Int, cell: Cell, grain: Grain) {
  require 0 <= at < before.size,
    after.size == before.size,
    after == before.with_item_at(at, after[at])
  require after[at].key == cell.key.coarsened(grain)
  require after[at].records == before[at].records + cell.records,
    after[at].amount == before[at].amount + cell.amount

  claim is_added_at(before, after, at, cell, grain)

  prove every figure: Figure {
    if is_within(figure.mask, grain.mask) {
      after[at].key.word & figure.mask == cell.key.word & figure.mask
    }
  }
}

internal spec fn is_added_at(
  before: [Cell],
  after: [Cell],
  at: Int,
  cell: Cell,
  grain: Grain,
) -> Bool {
  0 <= at < before.size
    and after.size == before.size
    and after == before.with_item_at(at, after[at])
    and after[at].key == cell.key.coarsened(grain)
    and after[at].records == before[at].records + cell.records
    and every figure: Figure {
      if is_within(figure.mask, grain.mask)
          and (before[at].key == after[at].key or before[at].total() == Total {}) {
        figure.over(after) == figure.over(before) + figure.share(cell)
      }
    }
}

// One record, which takes half the memory of a cell while it waits to be added up.
internal data Record { key: Key, amount: Int }

// What can be added up into cells.
internal trait Summand { cell(self) -> Cell }

pub Cell is Summand {
  fn cell(self) -> Cell { self }
}

pub Record is Summand {
  fn cell(self) -> Cell { Cell { key: @key, records: 1, amount: @amount } }
}

// The most cells that a search passes over before it ignores where it started.
const max_stride = 1024

// Finds a key's total, and moves the cursor past its cell. Any cursor gives the right answer, but
// it's quickest if the cell is at the cursor or soon after it.
internal inline fn total_near(cells: [Cell], key: Key, edit cursor: Size) -> Total {
  claim if is_ascending(cells) { is_total_in(result, cells, key) }

  is_there =
    0 < cursor < cells.size and cells[cursor - 1].key.word < key.word <= cells[cursor].key.word

  if not is_there { cursor = search_from(cells, key, cursor) }
  cells.prefetch(cursor + max_stride)
  cell = cells.get(cursor) else return Total {}

  // Whether the key has a cell can't be predicted, so this is worked out without a branch.
  found = Int(cell.key == key)
  cursor += found
  total_if(cell, found)
}

// The cell's total if the flag is 1, and nothing if it's 0.
inline fn total_if(cell: Cell, flag: Int) -> Total {
  Total { records: cell.records & -flag, amount: cell.amount & i128(-flag) }
}

// How many cells come before the key.
fn search_from(cells: [Cell], key: Key, guess: Size) -> Size {
  claim result <= cells.size
  claim result == 0 or cells[result - 1].key.word < key.word
  claim result == cells.size or key.word <= cells[result].key.word

  if 0 < guess <= cells.size and cells[guess - 1].key.word < key.word {
    var start = guess, stride = 16
    while stride <= max_stride {
      ahead = cells[start..].first_items(stride)
      if ahead.size < stride or ahead[stride - 1].key.word >= key.word {
        return start + ahead.partition_point(cell => cell.key.word < key.word)
      }

      start += stride
      stride *= 4
    }
  }

  cells.partition_point(cell => cell.key.word < key.word)
}

// Makes one list of cells from two, adding up those that have the same key.
internal fn merged(left: [Cell], right: [Cell]) -> List<Cell> {
  claim every figure: Figure {
    figure.over(result) == figure.over(left) + figure.over(right)
  }

  claim every grain: Grain {
    if is_table(left, grain) and is_table(right, grain) { is_table(result, grain) }
  }

  var out = List<Cell>(), i = 0, j = 0
  out.reserve_exact(left.size + right.size)
  while i < left.size and j < right.size {
    invariant every figure: Figure {
      figure.over(out) == figure.over(left[..i]) + figure.over(right[..j])
    }

    invariant if is_ascending(left) and is_ascending(right) {
      is_ascending(out) and every cell in out {
        (i == left.size or cell.key.word < left[i].key.word)
          and (j == right.size or cell.key.word < right[j].key.word)
      }
    }

    invariant every grain: Grain {
      if is_table(left, grain) and is_table(right, grain) { is_table(out, grain) }
    }

    // Which side is next can't be predicted, so this is worked out without a branch.
    (a, b) = (left[i], right[j])
    left.prefetch(i + read_ahead)
    right.prefetch(j + read_ahead)
    (from_a, from_b) = (Int(a.key.word <= b.key.word), Int(b.key.word <= a.key.word))
    Total { records, amount } = total_if(a, from_a).plus(total_if(b, from_b))
    out.push(Cell { key: Key { word: min(a.key.word, b.key.word) }, records, amount })

    i += from_a
    j += from_b
  }

  out.extend(left[i..])
  out.extend(right[j..])
  out
}

// Puts the pieces end to end, on all cores.
internal fn joined(take pieces: List<List<Cell>>) -> List<Cell> {
  claim result == pieces.flat_map(piece => piece)

  if pieces.size == 1 { return pieces.remove(0) }
  bounds = bounds_of(pieces.map(piece => piece.size))
  var cells = cells_for(bounds)
  parallel.parts(edit cells, bounds, (at, edit part) => copy_piece(pieces, at, edit part))
  cells
}

fn copy_piece(pieces: [List<Cell>], at: Int, edit part: [Cell]) {
  proved require pieces.get(at)?.size == part.size

  part.copy_from(pieces[at])
}

// A list for several cores to fill in parts. Empty cells are all zeros, so a large list's memory
// isn't touched until it's filled.
internal inline fn cells_for(bounds: [Int]) -> List<Cell> {
  require bounds.size > 0, bounds[bounds.size - 1] >= 0

  List.filled(bounds[bounds.size - 1], Cell.empty())
}

// They cut a list of this size into parts.
internal spec fn are_bounds(bounds: [Int], size: Int) -> Bool {
  bounds.first() == 0 and bounds.last() == size and every j in 0..bounds.size {
    0 <= bounds[j] <= size and every i in 0..j { bounds[i] <= bounds[j] }
  }
}

// Where each part starts, and then where the last one ends.
internal fn bounds_of(sizes: [Int]) -> List<Int> {
  proved require every size in sizes { size >= 0 }
  claim result.size > 0, result[result.size - 1] >= 0
  claim every k in 1..result.size { 0 <= result[k - 1] <= result[k] <= result[result.size - 1] }
  claim result.size == sizes.size + 1,
    result[sizes.size] <= 1 << 56,
    are_bounds(result, result[sizes.size])
  claim every at in 0..sizes.size { result[at + 1] == result[at] + sizes[at] }

  var bounds: List<Int> = [0]
  for at, size in sizes {
    bounds.push(Size.of(i128(bounds[at]) + size) else panic("the parts fit in memory"))
  }

  bounds
}
