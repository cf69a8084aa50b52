// A shift changes the amounts of some cells, and of the subtotals where those don't cancel out. If
// every line that it changes is hidden, a reader can't tell whether it was made, and so can't work
// any of them out.
import ./grid { Grid, LineId, Sum }

// How much each line changes by, which is never 0.
internal data Shift { changes: List<(LineId, Int)> }

// The shift that changes just these cells of the finest table.
internal fn Shift.of_cells(grid: Grid, cells: [(LineId, Int)]) -> Shift {
  var totals = Map<LineId, Int>()
  for (cell, by) in cells {
    for id in grid.lines_over(cell, _ => true) {
      edit total = totals.get_or_insert(id, 0)
      total = total.checked_add(by) else panic("the cells' changes mostly cancel out")
    }
  }

  Shift { changes: totals.filter_map((id, by) => if by == 0 { none } else { (id, by) }) }
}

// Moves an amount into the line from a cell near it, or just adds to it if it has all the records.
// That's always possible, however sparse the table is. The amount stays within one cell of any
// headline, which has records outside the line if the line is small and that cell isn't.
internal fn Shift.transfer(grid: Grid, target: LineId) -> Shift {
  part = grid.part_under(target, sum => sum.splits_headline())
  Shift.transfer_within(grid, part, sum => sum.splits_headline())
    else Shift.of_cells(grid, [(grid.cell_under(part), 1)])
}

// The same without crossing a sum that's a border, for a line that no such sum splits. Returns none
// if the line has all the records within its borders.
internal fn Shift.transfer_within(
  grid: Grid,
  part: LineId,
  is_border: pure fn(Sum) -> Bool,
) -> Shift? {
  for id in grid.lines_over(part, sum => not is_border(sum)) {
    for sum in grid.sums_over(id) {
      if is_border(grid.sum(sum)) { continue }
      sibling = grid.sum(sum).parts().first_where(each => each != id) else continue
      return Shift.of_cells(grid, [(grid.cell_under(part), 1), (grid.cell_under(sibling), -1)])
    }
  }

  none
}

// The lines that are shown so far and would have to be hidden. Costs compare by the coarsest lines
// first, and by the records last.
internal data Cost { lines_by_depth: List<Int>, records: i128 }

Cost is Ordered

internal fn Shift.cost(self, grid: Grid) -> Cost {
  shown = @changes.map(((id, _)) => id).filter(id => not grid.line(id).is_hidden)
  var lines_by_depth = List<Int>()
  for depth in 0..=grid.max_depth {
    lines_by_depth.push(shown.count(id => grid.line(id).depth == depth))
  }

  Cost { lines_by_depth, records: shown.sum(id => i128(grid.line(id).records)) }
}

// The depth of the coarsest line that it would hide, unless it's free.
internal fn Cost.coarsest(self) -> Size? { @lines_by_depth.find_where(count => count > 0) }
