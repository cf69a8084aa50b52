// Keeps the top totals shown, unless they'd give a small line away. They and the headline's lines
// are all sums of whole blocks, as grid.stet explains. So a line with just some of a block's
// records can be covered within that block, and only a line of whole blocks can follow from them.
import ./elimination { Eliminator }
import ./equations { BlockId, Equations, TotalId }
import ./grid { Grid, LineId }
import ./multiples { TooHard }
import ./search { cheapest_found }
import ./shifts { Shift }

// The limit on solving, which keeps its time near that of the rest of a release.
const base_steps = 20_000_000
const steps_per_line = 100

internal type TopTotals =
  // So far, no shift has had to hide one that isn't small.
  | unsettled
  // Just those that have to be are hidden, and the equations say how to get around the others.
  | solved(Equations)
  // Solving was given up. Any that it had hidden by then stay hidden.
  | too_hard

// Hides some top totals, so that no small line follows from the rest and the headline, though one
// would if any of them were shown. They're chosen from those that the usual search would hide.
internal fn TopTotals.settle(
  edit grid: Grid,
  threshold: Int,
  edit eliminator: Eliminator,
) -> TopTotals {
  {
    var equations = Equations(shown_sums(grid), base_steps + steps_per_line * grid.lines.size)
    hidden = hide_enough(edit grid, edit equations, threshold, edit eliminator)
    show_needless(edit grid, edit equations, threshold, hidden)
    TopTotals.solved(equations)
  } catch TooHard {
    TopTotals.too_hard
  }
}

// A shift of a small line that changes no top total that's shown, and no line of the headline. Once
// the top totals are settled, it returns none only if that's too hard to find.
internal fn TopTotals.shift_by_blocks(edit self, grid: Grid, target: LineId) -> Shift? {
  for part in split_by_block(grid, target) {
    if Shift.transfer_within(grid, part, sum => sum.splits_blocks()) is some(found) { return found }
  }

  :solved(equations) = edit self else return none
  changes = equations.changes_for(blocks_of(grid, target)) catch TooHard { return none }
  Shift.of_cells(grid, (try changes).map(((block, by)) => (grid.cell_under(block.line), Int(by))))
}

internal fn keeps_top_totals(grid: Grid, shift: Shift) -> Bool {
  top_totals_lost(grid, shift).is_empty()
}

// The top totals that are shown so far, and that the shift would hide.
fn top_totals_lost(grid: Grid, shift: Shift) -> List<LineId> {
  shift.changes.map(((id, _)) => id).filter(id => grid.line(id).is_shown_top_total())
}

// The headline's cells, or else the grand total, and the other top totals that are shown.
fn shown_sums(grid: Grid) -> List<(TotalId, List<BlockId>)> {
  if grid.lines.is_empty() { panic("a grid with a top total has a grand total") }
  grand_total = LineId.at(grid.lines, 0)
  var totals = grid.parts_under(grand_total, sum => sum.splits_headline())
  for id: LineId, line in grid.lines {
    if line.is_shown_top_total() and not line.is_headline { totals.push(id) }
  }

  totals.map(id => (TotalId { line: id }, split_by_block(grid, id).map(line => BlockId { line })))
}

// Returns the totals that it hid.
fn hide_enough(
  edit grid: Grid,
  edit equations: Equations,
  threshold: Int,
  edit eliminator: Eliminator,
) -> List<TotalId> fails TooHard {
  var hidden = List<TotalId>()
  for target in small_lines_over(grid, equations.tied_blocks(), threshold) {
    if not follows(grid, edit equations, target) { continue }
    for line in top_totals_lost(grid, cheapest_found(grid, target, edit eliminator)) {
      total = TotalId { line }
      grid.hide(line)
      equations.hide(total)
      hidden.push(total)
    }
  }

  hidden
}

// A total that was hidden for one line may not be needed once others have been. One that's needed
// stays so as more are shown, so one pass is enough. Those with the most records go first.
fn show_needless(edit grid: Grid, edit equations: Equations, threshold: Int, hidden: [TotalId])
    fails TooHard {
  for total in reverse hidden.sorted_by(each => grid.line(each.line).records) {
    at_risk = small_lines_over(grid, equations.show(total), threshold)
    if at_risk.any(id => follows(grid, edit equations, id)) {
      equations.hide(total)
    } else {
      grid.show(total.line)
    }
  }
}

// Whether the line follows from the headline and the top totals that are shown.
fn follows(grid: Grid, edit equations: Equations, id: LineId) -> Bool fails TooHard {
  blocks = blocks_of(grid, id)
  blocks.sum(block => i128(grid.line(block.line).records)) == grid.line(id).records
    and equations.can_work_out(blocks)
}

// The small lines that may have all of one of these blocks, the coarsest first.
fn small_lines_over(grid: Grid, blocks: [BlockId], threshold: Int) -> List<LineId> {
  found = blocks.filter(block => grid.line(block.line).records < threshold).flat_map(block => {
    grid.lines_over(grid.cell_under(block.line), sum => grid.line(sum.total()).records < threshold)
  })

  Set.of(found).keys().sorted_by(id => (grid.line(id).depth, Int(id)))
}

// The line's part of each block that it has records in.
fn split_by_block(grid: Grid, id: LineId) -> List<LineId> {
  grid.parts_under(id, sum => sum.splits_blocks())
}

// The blocks that the line has records in.
fn blocks_of(grid: Grid, id: LineId) -> List<BlockId> {
  split_by_block(grid, id).map(part => {
    over = grid.lines_over(part, sum => not sum.splits_blocks())
    BlockId { line: over.last() else panic("a line is over itself") }
  })
}
