// Looks for a cheap shift of one line, with no special care for the top totals. protection.stet
// says when each way is tried.
import ./boxes { cheap_box }
import ./elimination { Eliminator }
import ./grid { Grid, LineId }
import ./multiples { TooHard }
import ./shifts { Shift }

// A longer elimination would hide a little less, but its time grows with the square of its steps.
const max_steps = 256

// The cheapest of a box, a transfer and what an elimination finds.
internal fn cheapest_found(grid: Grid, target: LineId, edit eliminator: Eliminator) -> Shift {
  cheaper_by_elimination(grid, target, box_or_transfer(grid, target), edit eliminator)
}

// Whichever is cheaper. Only a cell can be a box's corner.
internal fn box_or_transfer(grid: Grid, target: LineId) -> Shift {
  transfer = Shift.transfer(grid, target)
  if not grid.line(target).is_cell() { return transfer }
  cheaper(grid, transfer, cheap_box(grid, target) else return transfer)
}

// The known shift, unless an elimination finds a cheaper one.
internal fn cheaper_by_elimination(
  grid: Grid,
  target: LineId,
  take known: Shift,
  edit eliminator: Eliminator,
) -> Shift {
  coarsest = known.cost(grid).coarsest() else return known

  // Each search that gives up is followed by one that's less choosy, while that could do better.
  for cheap_depth in reverse coarsest + 1..grid.max_depth + 2 {
    outcome = eliminator.find_shift(grid, target, cheap_depth, max_steps) catch TooHard { continue }
    if outcome is some(found) { return cheaper(grid, known, found) }
  }

  known
}

fn cheaper(grid: Grid, take first: Shift, take second: Shift) -> Shift {
  if second.cost(grid) < first.cost(grid) { second } else { first }
}
