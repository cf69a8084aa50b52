// Checks the search's shifts against the plain version's lines.
import ./grid { Grid, LineId }
import ./listing { listing }
import ./plain_release { PlainLine, Request }
import ./requests { headline_of, source_of }
import ./shifts { Shift }

// The grid's lines are in the same order as `request.lines()`.
pub fn grid_of(request: Request) -> Grid {
  source = source_of(request)
  Grid(source.layout, listing(source).map(entry => entry.count()), headline_of(request))
}

// Whether each line changes by what the cells that share its records do, and the target does
// change.
pub fn is_shift_of(shift: Shift, target: LineId, grid: Grid, lines: [PlainLine]) -> Bool {
  var changes = List.filled(lines.size, 0)
  for (id, by) in shift.changes { changes[Int(id)] += by }
  cells = shift.changes.filter(((id, _)) => grid.line(id).is_cell())
  changes[Int(target)] != 0
    and changes == lines.map(line => {
      cells.sum(((id, by)) => if line.records.has(lines[Int(id)].records[0]) { Int(by) } else { 0 })
    })
}

pub fn changes_any_of(shift: Shift, some_lines: [PlainLine], lines: [PlainLine]) -> Bool {
  shift.changes.any(((id, _)) => some_lines.has(lines[Int(id)]))
}
