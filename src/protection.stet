// Chooses what a release hides. Each small line gets a shift that changes it, and the lines that
// the shift changes are hidden too.
import ./boxes { cheap_box, free_box }
import ./elimination { Eliminator }
import ./grid { Grid, LineId }
import ./keys { Grain }
import ./layout { Layout }
import ./listing { Count }
import ./shifts { Shift }
import ./top_totals { TopTotals, top_totals_lost }

// A longer search would hide a little less, but its time grows with the square of its steps.
const max_steps = 256

// Returns one shift that changes every small line and few others, as what it adds to each cell of
// the finest table, by the cell's word. A cell that it leaves alone has no entry. It changes no
// line of the headline, none of which may be small.
internal fn protecting_shift(
  layout: Layout,
  counts: [Count],
  threshold: Int,
  headline: Grain?,
) -> Map<u64, Int> {
  var grid = Grid(layout, counts, headline), small = List<LineId>()
  for id: LineId, line in grid.lines {
    if line.records < threshold { small.push(id) }
  }

  for id in small { grid.hide(id) }

  // The coarsest go first, as what covers a subtotal tends to cover its parts.
  var offsets = Map<LineId, Int>(), chooser = Chooser { threshold, eliminator: Eliminator(grid) }
  for target in small.sorted_by(id => grid.line(id).depth) {
    if offsets.has(target) { continue }
    shift = chooser.choose(edit grid, target)
    for (id, _) in shift.changes { grid.hide(id) }
    add_multiple(edit offsets, shift)
  }

  var by_word = Map<u64, Int>()
  for id, offset in offsets {
    if grid.line(id).is_cell() { by_word[grid.line(id).key.word] = offset }
  }

  by_word
}

type Chooser {
  threshold: Int,
  eliminator: Eliminator,
  // Most releases never come to hide a top total, and so needn't solve for which have to be.
  tops: TopTotals? = none,
  // In a very sparse table, nearly every search for a way round the top totals gives up, which is
  // slow. So each one that does so in a row is followed by twice as many that are skipped.
  next_pause: Size = 0,
  skips_left: Size = 0,
}

fn Chooser.choose(edit self, edit grid: Grid, target: LineId) -> Shift {
  if grid.line(target).is_cell() and free_box(grid, target) is some(found) { return found }

  first = @cheap_shift(grid, target)
  if @tops is not none or keeps_top_totals(grid, first) { return first }
  @tops = TopTotals.settle(edit grid, @threshold, (now, id) => {
    improved(now, id, quick_shift(now, id), edit @eliminator)
  })

  @cheap_shift(grid, target)
}

// Once the top totals are settled, it hides no more of them, unless that's too hard.
fn Chooser.cheap_shift(edit self, grid: Grid, target: LineId) -> Shift {
  quick = quick_shift(grid, target)
  if @tops is none or keeps_top_totals(grid, quick) {
    return improved(grid, target, quick, edit @eliminator)
  }

  if @skips_left > 0 and @last_resort(grid, target) is some(kept) {
    @skips_left -= 1
    return kept
  }

  found = improved(grid, target, quick, edit @eliminator)
  if keeps_top_totals(grid, found) {
    @next_pause = 0
    return found
  }

  (@skips_left, @next_pause) = (@next_pause, min(2 * @next_pause + 1, grid.lines.size))
  @last_resort(grid, target) else found
}

fn Chooser.last_resort(edit self, grid: Grid, target: LineId) -> Shift? {
  edit tops = try @tops
  tops.shift(grid, target)
}

fn keeps_top_totals(grid: Grid, shift: Shift) -> Bool { top_totals_lost(grid, shift).is_empty() }

// A box or a transfer.
fn quick_shift(grid: Grid, target: LineId) -> Shift {
  transfer = Shift.transfer(grid, target)
  if not grid.line(target).is_cell() { return transfer }
  cheaper(grid, transfer, cheap_box(grid, target) else return transfer)
}

// The known shift, unless an elimination finds a cheaper one.
fn improved(grid: Grid, target: LineId, take known: Shift, edit eliminator: Eliminator) -> Shift {
  coarsest = known.cost(grid).coarsest() else return known

  // Each search that gives up is followed by one that's less choosy, while that could do better.
  for cheap_depth in reverse coarsest + 1..grid.max_depth + 2 {
    found = eliminator.find_shift(grid, target, cheap_depth, max_steps) else continue
    return cheaper(grid, known, found)
  }

  known
}

fn cheaper(grid: Grid, take first: Shift, take second: Shift) -> Shift {
  if second.cost(grid) < first.cost(grid) { second } else { first }
}

fn scaled(change: Int, times: Int) -> Int {
  change.checked_mul(times) else panic("the multiples are small")
}

// Adds the shift as few times as leaves no line at 0, where it would no longer be protected.
fn add_multiple(edit offsets: Map<LineId, Int>, shift: Shift) {
  var times: u32 = 1
  while shift.changes.any(((id, by)) => offsets.get(id) == scaled(by, -Int(times))) {
    times = times.checked_add(1) else panic("each change rules out just one multiple")
  }

  for (id, by) in shift.changes {
    edit offset = offsets.get_or_insert(id, 0)
    offset = offset.checked_add(scaled(by, times)) else panic("the multiples are small")
  }
}
