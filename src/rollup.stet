// Adds up a table's cells into a coarser table's, making use of the order that they're already in.
import parallel
import ./cells { Cell, joined, merged }
import ./keys { Grain }
import ./radix { Adder, varying_bits }

// The most cells that one core adds up at a time, which take 1 MB and so stay in its cache.
const default_piece_size = 1 << 15

internal fn rolled_up(
  cells: [Cell],
  grain: Grain,
  piece_size: Size = default_piece_size,
) -> List<Cell> {
  require piece_size > 0

  joined(in_pieces(cells, grain, piece_size))
}

// Splits the cells where the highest bit that differs among them changes. If the grain keeps that
// bit, one side's results all come before the other's.
fn in_pieces(cells: [Cell], grain: Grain, piece_size: Size) -> List<List<Cell>> {
  if cells.size <= piece_size { return [add_up_piece(cells, grain)] }

  bit = u64(1) << ((cells[0].key.word ^ cells[cells.size - 1].key.word).bit_width() - 1)
  cut = cells.partition_point(cell => (cell.key.word & bit) == 0)

  // allow(may-not-terminate): each side's keys differ only in lower bits, and there are only 64.
  (low, high) = parallel.both_complete(
    () => in_pieces(cells[..cut], grain, piece_size),
    () => in_pieces(cells[cut..], grain, piece_size),
  )

  if (grain.mask & bit) != 0 { low + high } else { [merged(joined(low), joined(high))] }
}

// Masking leaves the bits above the highest one that it drops in order. So only a run of cells that
// agree in those has to be sorted again.
fn add_up_piece(cells: [Cell], grain: Grain) -> List<Cell> {
  varying = varying_bits(cells)
  dropped = varying & ~grain.mask
  unordered = if dropped == 0 { 0 } else { u64.max_value() >> dropped.leading_zeros() }
  if (varying & grain.mask & unordered) == 0 { return add_up_neighbors(cells, grain) }

  var adder = Adder(), out = List<Cell>(), start = 0
  for at, cell in cells {
    if ((cell.key.word ^ cells[start].key.word) & ~unordered) != 0 {
      adder.add_up(cells[start..at], grain, edit out)
      start = at
    }
  }

  adder.add_up(cells[start..], grain, edit out)
  out
}

// For cells that are still in order once they're masked.
fn add_up_neighbors(cells: [Cell], grain: Grain) -> List<Cell> {
  var out = List<Cell>()
  for cell in cells {
    key = cell.key.coarsened(grain)
    if edit out.last() is some(last) and last.key == key {
      last.add(cell)
    } else {
      out.push(Cell { ..cell, key })
    }
  }

  out
}
