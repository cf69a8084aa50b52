// Adds up a table's cells into a coarser table's, making use of the order that they're already in.
part proofs/rollup

import parallel
import ./bits { highest_bit, is_within, up_to_highest }
import ./cells { Cell, joined, merged }
import ./figures {
  have_records, is_ascending, is_boundary, is_in_order, is_table, is_table_of, last_cell_grows,
  table_grows, tables_join,
}
import ./keys { Grain }
import ./radix { Adder, appends_table, vary_within, varying_bits }

// The most cells that one core adds up at a time, which take 1 MB and so stay in its cache.
const default_piece_size = 1 << 15

internal fn rolled_up(
  cells: [Cell],
  grain: Grain,
  piece_size: Size = default_piece_size,
) -> List<Cell> {
  require piece_size > 0
  proved require is_ascending(cells), have_records(cells)
  claim is_table_of(result, cells, grain)

  joined(in_pieces(cells, grain, piece_size))
}

// Splits the cells where the highest bit that differs among them changes. If the grain keeps that
// bit, one side's results all come before the other's.
fn in_pieces(cells: [Cell], grain: Grain, piece_size: Size) -> List<List<Cell>> {
  // This isn't a `proved require`, as the prover can't follow one through a parallel recursion.
  spec is_ready = is_table(cells, Grain.whole()) and piece_size > 0

  claim if is_ready { is_table_of(result.flat_map(piece => piece), cells, grain) }

  if cells.size <= piece_size { return [add_up_piece(cells, grain)] }

  bit = highest_bit(cells[0].key.word ^ cells[cells.size - 1].key.word)
  cut = cells.partition_point(cell => (cell.key.word & bit) == 0)

  // allow(may-not-terminate): each side's keys differ only in lower bits, and there are only 64.
  (low, high) = parallel.both_complete(
    () => in_pieces(cells[..cut], grain, piece_size),
    () => in_pieces(cells[cut..], grain, piece_size),
  )

  proof if is_ready { halves_are_apart(cells, grain, bit, cut) }
  proof if is_ready and grain.mask & bit != 0 {
    tables_join(
      low.flat_map(piece => piece),
      cells[..cut],
      high.flat_map(piece => piece),
      cells[cut..],
      grain,
    )
  }

  prove cells[..cut] + cells[cut..] == cells
  if (grain.mask & bit) != 0 { low + high } else { [merged(joined(low), joined(high))] }
}

// Masking leaves the bits above the highest one that it drops in order. So only a run of cells that
// agree in those has to be sorted again.
fn add_up_piece(cells: [Cell], grain: Grain) -> List<Cell> {
  spec is_ready = is_table(cells, Grain.whole())

  claim if is_ready { is_table_of(result, cells, grain) }

  varying = varying_bits(cells)
  unordered = up_to_highest(varying & ~grain.mask)
  proof if is_ready { masked_cells_stay_in_order(cells, grain, varying, unordered) }
  if (varying & grain.mask & unordered) == 0 { return add_up_neighbors(cells, grain) }
  if cells.any(cell => cell.records <= 0) { panic("each of a table's cells has records") }

  var sorter = Sorter { adder: Adder() }, out = List<Cell>(), start = 0
  for at, cell in cells {
    // The cells from `start` are one run.
    invariant 0 <= start <= at,
      every i in start..at {
        is_within(cells[i].key.word ^ cells[start].key.word, unordered)
      }

    // Those before it are done, and share no key with the rest.
    invariant if is_ready {
      is_table_of(out, cells[..start], grain) and is_boundary(cells, start, grain)
    }

    if ((cell.key.word ^ cells[start].key.word) & ~unordered) != 0 {
      spec before = out
      sorter.add_up(cells[start..at], grain, edit out)
      proof if is_ready {
        table_grows(before, out, cells, start, at, grain)
        run_ends(cells, at, grain, varying, unordered)
      }

      start = at
    }
  }

  spec before = out
  sorter.add_up(cells[start..], grain, edit out)
  proof if is_ready { table_grows(before, out, cells, start, cells.size, grain) }
  out
}

// An adder, and the space that it sorts a copy of each run in.
type Sorter { adder: Adder, run: List<Cell> = [], spare: List<Cell> = [] }

inline fn Sorter.add_up(edit self, cells: [Cell], grain: Grain, edit out: List<Cell>) {
  proved require have_records(cells)
  claim appends_table(old out, out, cells, grain)

  @run.clear()
  @run.extend(cells)
  @spare.grow_to(cells.size, Cell.empty())
  @adder.add_up(edit @run, edit @spare[..cells.size], grain, edit out)
}

// For cells that are still in order once they're masked.
fn add_up_neighbors(cells: [Cell], grain: Grain) -> List<Cell> {
  spec is_ready = is_in_order(cells, grain) and have_records(cells)

  claim if is_ready { is_table_of(result, cells, grain) }

  var out = List<Cell>()
  for at, cell in cells {
    invariant if is_ready { is_table_of(out, cells[..at], grain) }
    invariant if out.last() is some(last) {
      at > 0 and last.key == cells[at - 1].key.coarsened(grain)
    }

    spec before = out
    key = cell.key.coarsened(grain)
    if edit out.last() is some(last) and last.key == key {
      last.add(cell)
    } else {
      out.push(Cell { ..cell, key })
    }

    proof if is_ready { last_cell_grows(before, out, cells[..at + 1], grain) }
  }

  out
}
