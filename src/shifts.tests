import random
import ./plain_release { any_request, is_shift_of }
import ./samples { Shape }

test "a transfer changes its line, and only changes the grand total if that has the same records" (
  seed: u32,
) {
  var rng = random.new(seed)
  request = any_request(edit rng, each(Shape.all))
  (grid, lines) = (request.grid(), request.lines())
  for id: LineId, line in grid.lines {
    if not rng.chance(0.2) { continue }
    shift = Shift.transfer(grid, id)
    expect is_shift_of(shift, id, grid, lines)
    expect (shift.cost(grid).coarsest() == 0) == (line.records == request.records.size)
  }
}

test "a coarser line costs more than any finer ones, and one more line than any records" {
  expect Cost { lines_by_depth: [0, 0, 9], records: 90 }
    < Cost { lines_by_depth: [0, 1, 0], records: 3 }
  expect Cost { lines_by_depth: [0, 0, 1], records: 90 }
    < Cost { lines_by_depth: [0, 0, 2], records: 6 }
  expect Cost { lines_by_depth: [0, 0, 1], records: 5 }
    < Cost { lines_by_depth: [0, 0, 1], records: 9 }
}
