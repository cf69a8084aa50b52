import random
import ./plain_release { any_dense_request, is_shift_of }

test "a box adds up, and a free one changes only hidden lines" (seed: u32) {
  var rng = random.new(seed)
  request = any_dense_request(edit rng)
  lines = request.lines()
  var grid = request.grid()
  for _ in lines { grid.hide(LineId.at(grid.lines, rng.below(lines.size))) }
  for _ in 0..5 {
    cell = grid.cell_under(LineId.at(grid.lines, rng.below(lines.size)))
    grid.hide(cell)
    if free_box(grid, cell) is some(shift) {
      expect is_shift_of(shift, cell, grid, lines) and shift.cost(grid).coarsest() is none
    }

    cheap = cheap_box(grid, cell)
    expect (cheap is none) == grid.sums_over(cell).all(sum => grid.sum(sum).parts().size == 1)
    if cheap is some(shift) { expect is_shift_of(shift, cell, grid, lines) }
  }
}
