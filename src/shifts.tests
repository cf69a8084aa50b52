import random
import ./plain_shifts { changes_any_of, grid_of, is_shift_of }
import ./requests { any_request, with_any_headline }
import ./samples { Shape }

test "a transfer changes its line, and only changes the grand total if that has the same records" (
  seed: u32,
) {
  var rng = random.new(seed)
  request = any_request(edit rng, each(Shape.all))
  (grid, lines) = (grid_of(request), request.lines())
  for id: LineId, line in grid.lines {
    if not rng.chance(0.2) { continue }
    shift = Shift.transfer(grid, id)
    expect is_shift_of(shift, id, grid, lines)
    expect (shift.cost(grid).coarsest() == 0) == (line.records == request.records.size)
  }
}

test "a transfer into a line with fewer records than any of the headline's leaves those alone" (
  seed: u32,
) {
  var rng = random.new(seed)
  drawn = any_request(edit rng, each(Shape.all))
  request = with_any_headline(edit rng, drawn)
  (grid, lines, headline) = (grid_of(request), request.lines(), request.headline_lines())
  fewest = headline.map(line => line.total.records).min() else return
  for id: LineId, line in grid.lines {
    expect line.is_headline == headline.has(lines[Int(id)])
    if line.records >= fewest or not rng.chance(0.2) { continue }
    shift = Shift.transfer(grid, id)
    expect is_shift_of(shift, id, grid, lines) and not changes_any_of(shift, headline, lines)
  }
}

test "a coarser line costs more than any finer ones, and one more line than any records" {
  expect Cost { lines_by_depth: [0, 0, 9], records: 90 }
    < Cost { lines_by_depth: [0, 1, 0], records: 3 }
  expect Cost { lines_by_depth: [0, 0, 1], records: 90 }
    < Cost { lines_by_depth: [0, 0, 2], records: 6 }
  expect Cost { lines_by_depth: [0, 0, 1], records: 5 }
    < Cost { lines_by_depth: [0, 0, 1], records: 9 }
}
