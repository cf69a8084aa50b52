import random
import ./plain_release { Request }
import ./plain_shifts { changes_any_of, grid_of, is_shift_of }
import ./requests { any_dense_request, any_request, with_any_headline }
import ./samples { Tree }

fn dense_or_small_request(edit rng: random.Rng) -> Request {
  if each(true, false) { any_dense_request(edit rng) } else { any_request(edit rng, :small) }
}

test "a box adds up, and a free one changes only hidden lines" (seed: u32) {
  var rng = random.new(seed)
  request = dense_or_small_request(edit rng)
  lines = request.lines()
  var grid = grid_of(request)
  for _ in lines { grid.hide(LineId.at(grid.lines, rng.below(lines.size))) }
  for _ in 0..min(5, lines.size) {
    cell = grid.cell_under(LineId.at(grid.lines, rng.below(lines.size)))
    grid.hide(cell)
    if free_box(grid, cell) is some(shift) {
      expect is_shift_of(shift, cell, grid, lines) and shift.cost(grid).coarsest() is none
    }

    cheap = cheap_box(grid, cell)
    expect (cheap is none) == grid.sums_over(cell)
      .all(sum => grid.sum(sum).parts().count(id => grid.line(id).is_cell()) == 1)
    if cheap is some(shift) { expect is_shift_of(shift, cell, grid, lines) }
  }
}

test "a box leaves the headline alone, and is found if a sibling is in the same cell of it" (
  seed: u32,
) {
  var rng = random.new(seed)
  drawn = dense_or_small_request(edit rng)
  request = with_any_headline(edit rng, drawn)
  (lines, headline) = (request.lines(), request.headline_lines())
  var grid = grid_of(request)
  for _ in 0..min(5, lines.size) {
    cell = grid.cell_under(LineId.at(grid.lines, rng.below(lines.size)))
    grid.hide(cell)
    over = headline.filter(line => line.records.has(lines[Int(cell)].records[0]))
    siblings = grid.sums_over(cell).flat_map(sum => grid.sum(sum).parts().filter(id => id != cell))
    cheap = cheap_box(grid, cell)
    expect (cheap is not none) == siblings.any(id => {
      grid.line(id).is_cell() and over.all(line => line.records.has(lines[Int(id)].records[0]))
    })

    if cheap is some(shift) {
      expect is_shift_of(shift, cell, grid, lines) and not changes_any_of(shift, headline, lines)
    }
  }
}

test "a subtotal's unspecified share isn't taken for a sibling, though it has the same key" {
  var parents = Map<Text, Text>()
  for (code, parent) in [("North", ""), ("A", "North"), ("Capital", "")] { parents[code] = parent }
  var grid = grid_of(Request {
    trees: [Tree { name: "place", depth: 2, parents }],
    depths: [2],
    records: [(["North"], 1), (["A"], 1), (["Capital"], 1)],
  })

  (unspecified, capital) = (LineId.at(grid.lines, 2), LineId.at(grid.lines, 4))
  grid.hide(unspecified)
  grid.hide(capital)
  expect free_box(grid, capital) is none
}
