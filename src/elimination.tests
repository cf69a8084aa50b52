import random
import ./plain_shifts { changes_any_of, grid_of, is_shift_of }
import ./requests { any_request, with_any_headline }
import ./samples { Shape }

fn check_shifts(seed: u32, shape: Shape) {
  var rng = random.new(seed)
  request = any_request(edit rng, shape)
  lines = request.lines()
  var grid = grid_of(request), small = List<LineId>()
  for id: LineId, line in grid.lines {
    if line.records < 3 { small.push(id) }
  }

  for id in small { grid.hide(id) }
  exposed = request.exposed(grid.lines.map(line => not line.is_hidden), 3)

  var eliminator = Eliminator(grid)
  rng.shuffle(edit small)
  for target in small.first_items(5) {
    shift = eliminator.find_shift(grid, target, grid.max_depth + 1, grid.sums.size)
      else panic("there's a step for every sum")
    labels = lines[Int(target)].labels
    expect is_shift_of(shift, target, grid, lines)
    expect (shift.cost(grid).coarsest() is not none) == exposed.has(labels)

    // Hiding every finer line in its place wouldn't have been enough.
    depth = shift.cost(grid).coarsest() else continue
    is_shown = grid.lines.map(line => not line.is_hidden and line.depth <= depth)
    expect request.exposed(is_shown, 3).has(labels)
  }
}

test "a shift adds up, and only hides more for a line that could be worked out" (seed: u32) {
  check_shifts(seed, each(Shape.all))
}

test "a shift leaves the headline alone, and is found unless the line follows from that" (
  seed: u32,
) {
  var rng = random.new(seed)
  drawn = any_request(edit rng, each(Shape.all))
  request = with_any_headline(edit rng, drawn)
  (grid, lines, headline) = (grid_of(request), request.lines(), request.headline_lines())
  exposed = request.exposed(lines.map(line => headline.has(line)), Int.max_value())

  var eliminator = Eliminator(grid)
  for _ in 0..min(5, lines.size) {
    at = rng.below(lines.size)
    if headline.has(lines[at]) { continue }
    target = LineId.at(grid.lines, at)
    found = eliminator.find_shift(grid, target, grid.max_depth + 1, grid.sums.size)
    expect (found is none) == exposed.has(lines[at].labels)
    if found is some(shift) {
      expect is_shift_of(shift, target, grid, lines) and not changes_any_of(shift, headline, lines)
    }
  }
}

test "a hidden line is used even if it counts twice in a row" { check_shifts(35, :full_word) }
