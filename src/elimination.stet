// Finds a shift by playing the reader. It takes a way of working the target out from other lines,
// lets the cheapest of those change too, and eliminates it from the other ways, until none is left.
// So it only turns to a shown line when the target really follows from shown lines, and only to a
// coarse one when it follows from lines that are all as coarse. It never turns to the headline.
import ./grid { Grid, GridLine, LineId, SumId, large_sum }
import ./multiples { TooHard, balanceable, to_i16 }
import ./shifts { Shift }

// A large sum is only searched past this many lines while no cheap one has been found.
const enough_lines = 32

// The most hidden lines of one sum that count as company for a pivot. With no cap, those of a large
// sum would outweigh the company in all the pivot's other sums. A smaller sum is counted in full.
const max_company = large_sum

// A combination of sums, so its lines' changes have to come to zero.
data DenseRow {
  // A multiple of each sum that has been reached. Those past the end are 0.
  weights: List<i16>,
  // How many of the weights aren't 0.
  sum_count: Size = 1,
  // The line that changes to balance this row, and is in no other.
  pivot: LineId? = none,
}

inline fn DenseRow.weight(self, slot: Int) -> i16 { @weights.get(slot) else 0 }

// It's kept from one search to the next, as `slots` is as long as the grid's sums.
internal type Eliminator {
  // The sums that the target and the pivots are in, and a row for each.
  reached: List<SumId> = [],
  rows: List<DenseRow> = [],
  slots: List<Slot>,
}

// Where a sum is in `reached`.
data Slot { at: Size? = none }

internal fn Eliminator.new(grid: Grid) -> Eliminator {
  Eliminator { slots: List.filled(grid.sums.size, Slot {}) }
}

// Returns none if the target follows from the headline alone. Gives up after `max_steps` pivots, or
// if the shift would need huge multiples. Lines at `cheap_depth` or finer count as little worse
// than hidden ones, so a lower one ends sooner but hides more.
internal fn Eliminator.find_shift(
  edit self,
  grid: Grid,
  target: LineId,
  cheap_depth: Int,
  max_steps: Size,
) -> Shift? fails TooHard {
  for sum in @reached.take() { @slot(sum).at = none }
  @rows.clear()
  @reach(grid.line(target))
  for _ in 0..=max_steps {
    open = @shortest_open_row(grid.line(target)) else return @solution(grid, target)
    pivot = try @cheapest_pivot(grid, @rows[open], target, cheap_depth)
    @eliminate(grid, open, pivot)
  }

  fail TooHard {}
}

inline fn Eliminator.slot(self, sum: SumId) -> edit Slot {
  @slots.get(Int(sum)) else panic("there's a slot for each of the grid's sums")
}

fn Eliminator.reach(edit self, line: GridLine) {
  claim @rows.size >= old @rows.size

  for term in line.terms {
    if @slot(term.sum).at is not none { continue }
    @slot(term.sum).at = @reached.size
    @rows.push(DenseRow { weights: List.filled(@reached.size, i16(0)) + [1] })
    @reached.push(term.sum)
  }
}

// How many times the line counts in the row.
inline fn Eliminator.coefficient(self, row: DenseRow, line: GridLine) -> Int {
  var total = 0
  for term in line.terms {
    if @slot(term.sum).at is some(slot) {
      total =
        total.checked_add(Int(row.weight(slot)) * term.sign) else panic("a line is in few sums")
    }
  }

  total
}

// What's left unbalanced in the row when the target changes by 1. If anything is, the row is open,
// and is a way of working the target out.
inline fn Eliminator.imbalance(self, row: DenseRow, target: GridLine) -> Int {
  if row.pivot is none { @coefficient(row, target) } else { 0 }
}

fn Eliminator.shortest_open_row(self, target: GridLine) -> Size? {
  claim if result is some(at) { at < @rows.size }

  var best: Size? = none, fewest = Int.max_value()
  for at, row in @rows {
    if row.sum_count < fewest and @imbalance(row, target) != 0 {
      (best, fewest) = (at, row.sum_count)
    }
  }

  best
}

// How good a pivot a line would be. Lower is better, and the first field matters most.
data Rank { coarseness: Int, scales_rows: Bool, work_left: Int, tie_breaks: (Int, Int, Int) }

Rank is Ordered

fn Eliminator.cheapest_pivot(
  self,
  grid: Grid,
  row: DenseRow,
  target: LineId,
  cheap_depth: Int,
) -> LineId? {
  var best: (Rank, LineId)? = none
  for slot, sum in @reached {
    if row.weight(slot) == 0 { continue }
    lines = grid.sum(sum).lines
    enough = if lines.size > large_sum { enough_lines } else { lines.size }
    for at, id in lines {
      if at >= enough and best is some((least, _)) and least.coarseness == 0 { break }
      line = grid.line(id)
      if line.is_headline { continue }
      coarseness = if line.is_hidden or line.depth >= cheap_depth {
        0
      } else {
        cheap_depth - line.depth
      }

      if best is some((least, _)) and coarseness > least.coarseness { continue }
      coefficient = @coefficient(row, line)
      if id == target or coefficient == 0 { continue }

      rank = Rank {
        coarseness,
        scales_rows: coefficient is not -1 | 1,
        work_left: @work_left(row, line, grid.line(target)),
        tie_breaks: @tie_breaks(grid, line),
      }

      if best is some((least, _)) and least <= rank { continue }
      best = (rank, id)
    }
  }

  (try best).1
}

// A guess, in half steps: each new sum takes a step to balance, and each open row that the line
// would help to balance may save one. Having to hide the line counts as a step.
fn Eliminator.work_left(self, row: DenseRow, line: GridLine, target: GridLine) -> Int {
  direction = -@imbalance(row, target).sign() * @coefficient(row, line).sign()
  opened = line.terms.count(term => @slot(term.sum).at is none)
  closed = line.terms.count(term => {
    @slot(term.sum).at is some(slot)
      and @rows.get(slot) is some(other)
      and @imbalance(other, target).sign() == -direction * term.sign
  })

  2 * (opened + Int(not line.is_hidden)) - closed
}

// A hidden line is best among many others, which can balance it for nothing. A shown one is best if
// it's fine, if it joins a lone hidden line in its new sums and isn't alone itself, and if it has
// few records.
fn Eliminator.tie_breaks(self, grid: Grid, line: GridLine) -> (Int, Int, Int) {
  if line.is_hidden {
    company = line.terms.sum(term => i128(min(grid.sum(term.sum).hidden_count, max_company)))
    return (Int.min_value(), 0, Int.of(-company) else panic("a line is in few sums"))
  }

  alone =
    line.terms.count(term => @slot(term.sum).at is none and grid.sum(term.sum).hidden_count == 0)
  paired =
    line.terms.count(term => @slot(term.sum).at is none and grid.sum(term.sum).hidden_count == 1)
  (-line.depth, alone - paired, line.records)
}

// Makes the line this row's pivot, and takes it out of every other row.
fn Eliminator.eliminate(edit self, grid: Grid, open: Size, pivot: LineId) fails TooHard {
  require open < @rows.size

  line = grid.line(pivot)
  @reach(line)
  @rows[open].pivot = pivot
  source = copy @rows[open]
  scale = to_i16(@coefficient(source, line))
  for at in 0..@rows.size {
    times = to_i16(@coefficient(@rows[at], line))
    if at != open and times != 0 { @rows[at].subtract(scale, times, source) }
  }
}

// Scales the row, takes the other from it so many times, and puts it in its lowest terms. The
// common divisor is found in the same pass.
fn DenseRow.subtract(edit self, scale: i16, times: i16, other: DenseRow) fails TooHard {
  @weights.grow_to(other.weights.size, 0)
  var divisor = 0
  for slot, edit weight in @weights {
    weight = to_i16(Int(weight) * scale - Int(times) * other.weight(slot))
    if divisor != 1 and weight != 0 { divisor = divisor.gcd(weight) }
  }

  if divisor > 1 {
    for edit weight in @weights { weight = i16(weight / divisor) }
  }

  @sum_count = @weights.count(weight => weight != 0)
}

type NonZero = i16 where it != 0

// Once no row is open, the target can change, with each pivot balancing its own row. The target
// changes by the least that lets them all be whole numbers.
fn Eliminator.solution(self, grid: Grid, target: LineId) -> Shift fails TooHard {
  var ratios = List<(LineId, i16, NonZero)>(), scale: i16 = 1
  for row in @rows {
    pivot = row.pivot else continue
    needed = to_i16(@coefficient(row, grid.line(target)))
    own = to_i16(@coefficient(row, grid.line(pivot)))
    if own == 0 { panic("a pivot stays in its own row") }
    if needed == 0 { continue }
    ratios.push((pivot, needed, own))
    scale = to_i16(balanceable(scale, needed, own))
  }

  var changes: List<(LineId, Int)> = [(target, scale)]
  for (pivot, needed, own) in ratios { changes.push((pivot, -Int(needed) * scale / own)) }

  Shift { changes }
}
