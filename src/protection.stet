// Chooses what a release hides. Each small line gets a shift that changes it, and the lines that
// the shift changes are hidden too. There are four ways to find one. Each takes longer than the
// last or hides more, so they're tried in this order, and only as far as is needed:
//
// 1. A free box, whose corners are all hidden already. Nothing could cost less.
// 2. The cheaper of a box and a transfer. There's always a transfer, so from here on there's a
//    shift to fall back on. A box keeps more subtotals shown, but needs cells at all its corners.
// 3. An elimination, unless that shift is free. It finds shifts of any shape, but may give up.
// 4. The blocks, if the best so far would hide a top total that can stay shown. That's a transfer
//    within a block, or else what the top totals' equations give. It comes last as it takes no care
//    over finer lines. While eliminations keep failing, a `Pause` puts it before them.
//
// Any change to the order, to a limit or to how a tie is broken can change which lines are hidden.
import ./boxes { free_box }
import ./elimination { Eliminator }
import ./grid { Grid, LineId }
import ./keys { Grain }
import ./layout { Layout }
import ./listing { Count }
import ./search { box_or_transfer, cheaper_by_elimination, cheapest_found }
import ./shifts { Shift }
import ./top_totals { TopTotals, keeps_top_totals }

// Returns one shift that changes every small line and few others, as what it adds to each cell of
// the finest table, by the cell's word. A cell that it leaves alone has no entry. It changes no
// line of the headline, none of which may be small.
internal fn protecting_shift(
  layout: Layout,
  counts: [Count],
  threshold: Int,
  headline: Grain?,
) -> Map<u64, Int> {
  var grid = Grid(layout, counts, headline), small = List<LineId>()
  for id: LineId, line in grid.lines {
    if line.records < threshold { small.push(id) }
  }

  for id in small { grid.hide(id) }

  // The coarsest go first, as what covers a subtotal tends to cover its parts.
  var offsets = Map<LineId, Int>(), chooser = Chooser { threshold, eliminator: Eliminator(grid) }
  for target in small.sorted_by(id => grid.line(id).depth) {
    if offsets.has(target) { continue }
    shift = chooser.choose(edit grid, target)
    for (id, _) in shift.changes { grid.hide(id) }
    add_multiple(edit offsets, shift)
  }

  var by_word = Map<u64, Int>()
  for id, offset in offsets {
    if grid.line(id).is_cell() { by_word[grid.line(id).key.word] = offset }
  }

  by_word
}

type Chooser {
  threshold: Int,
  eliminator: Eliminator,
  tops: TopTotals = :unsettled,
  pause: Pause = Pause {},
}

fn Chooser.choose(edit self, edit grid: Grid, target: LineId) -> Shift {
  if grid.line(target).is_cell() and free_box(grid, target) is some(found) { return found }

  // Most releases never come to hide a top total, and so needn't work out which have to be.
  if @tops is :unsettled {
    found = cheapest_found(grid, target, edit @eliminator)
    if keeps_top_totals(grid, found) { return found }
    @tops = TopTotals.settle(edit grid, @threshold, edit @eliminator)
  }

  known = box_or_transfer(grid, target)
  if keeps_top_totals(grid, known) {
    cheaper_by_elimination(grid, target, known, edit @eliminator)
  } else {
    @around_top_totals(grid, target, known)
  }
}

// Replaces a shift that would hide a top total which can stay shown, unless that's too hard.
fn Chooser.around_top_totals(edit self, grid: Grid, target: LineId, take known: Shift) -> Shift {
  if @pause.is_on() and @tops.shift_by_blocks(grid, target) is some(kept) {
    @pause.note_skipped()
    return kept
  }

  found = cheaper_by_elimination(grid, target, known, edit @eliminator)
  if keeps_top_totals(grid, found) {
    @pause.note_success()
    return found
  }

  // If the blocks failed above, they fail again. But that can spend the equations' steps, so
  // leaving it out could change what's hidden for a later line.
  @pause.note_failure(grid.lines.size)
  @tops.shift_by_blocks(grid, target) else found
}

// In a very sparse table, nearly every elimination fails to find a way around the top totals, which
// is slow. So after each failure in a row, about twice as many lines go straight to the blocks.
type Pause { skips_left: Size = 0, next_length: Size = 0 }

fn Pause.is_on(self) -> Bool { @skips_left > 0 }

fn Pause.note_skipped(edit self) {
  require @is_on()

  @skips_left -= 1
}

fn Pause.note_success(edit self) { @next_length = 0 }

fn Pause.note_failure(edit self, max_length: Size) {
  (@skips_left, @next_length) = (@next_length, min(2 * @next_length + 1, max_length))
}

fn scaled(change: Int, times: Int) -> Int {
  change.checked_mul(times) else panic("the multiples are small")
}

// Adds the shift as few times as leaves no line at 0, where it would no longer be protected.
fn add_multiple(edit offsets: Map<LineId, Int>, shift: Shift) {
  var times: u32 = 1
  while shift.changes.any(((id, by)) => offsets.get(id) == scaled(by, -Int(times))) {
    times = times.checked_add(1) else panic("each change rules out just one multiple")
  }

  for (id, by) in shift.changes {
    edit offset = offsets.get_or_insert(id, 0)
    offset = offset.checked_add(scaled(by, times)) else panic("the multiples are small")
  }
}
