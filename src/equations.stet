// Works out exactly what follows from some totals, each of which is a sum of blocks. An Eliminator
// starts afresh from one line and soon gives up. This solves all the equations at once, which suits
// a few totals with any number of blocks.
import ./grid { LineId }
import ./multiples { TooHard, balanceable, quotient, to_i32 }

// A total and a block are both lines of the grid, and one line may be both.
internal data TotalId { line: LineId }
internal data BlockId { line: LineId }

type RowId = index of Equations.rows

// A hidden total is an unknown that's in just its own equation.
type Unknown = block(BlockId) | total(TotalId)

// A combination of equations. Each row starts as one total's.
data SparseRow {
  // None of them is 0.
  weights: Map<TotalId, i32>,
  // The unknown that changes to balance this row, and is in no other. An open row has none, and
  // every unknown that has been solved for cancels out of it.
  pivot: Unknown? = none,
}

data Equation {
  blocks: List<BlockId>,
  is_hidden: Bool = false,
  // The rows that give it a weight.
  open_rows: Set<RowId>,
  solved_rows: Set<RowId> = Set(),
}

internal type Equations {
  by_total: Map<TotalId, Equation> = Map(),
  rows: List<SparseRow> = [],
  totals_by_block: Map<BlockId, List<TotalId>> = Map(),
  rows_by_pivot: Map<Unknown, RowId> = Map(),
  steps_left: Int,
}

// Takes each total with its blocks. None is hidden yet.
internal fn Equations.new(sums: [(TotalId, List<BlockId>)], max_steps: Int) -> Equations
    fails TooHard {
  var equations = Equations { steps_left: max_steps }
  for (total, blocks) in sums {
    equations.rows.push(SparseRow { weights: Map.of_pairs([(total, i32(1))]) })
    row = RowId.at(equations.rows, equations.rows.size - 1)
    equations.by_total[total] = Equation { blocks, open_rows: Set.of([row]) }
    for block in blocks {
      equations.totals_by_block.get_or_insert(block, []).push(total)
    }
  }

  // The weights stay far smaller if neighbours in the trees are taken together, and if a block is
  // put off while it counts many times in the open rows.
  var waiting = equations.totals_by_block.keys().sorted_by(block => Int(block.line))
  for bits in 2..32 {
    for block in waiting.take() {
      open = equations.open_coefficients(:block(block))
      if open.sum(((_, times)) => i128(Int(times).abs())) > 1 << bits {
        waiting.push(block)
      } else if not open.is_empty() {
        equations.solve_for(:block(block))
      }
    }
  }

  if not waiting.is_empty() { fail TooHard {} }
  equations
}

internal fn Equations.hide(edit self, total: TotalId) fails TooHard {
  @equation(total).is_hidden = true
  @solve_for(:total(total))
}

// A sum of blocks that didn't follow before can only follow now if it has one of those returned.
internal fn Equations.show(edit self, total: TotalId) -> List<BlockId> fails TooHard {
  @equation(total).is_hidden = false
  if @rows_by_pivot.swap_remove(:total(total)) is some(row) {
    // The row was open once the blocks had been solved for, so just hidden totals can be in it.
    @set_pivot(row, none)
    other = @row(row).weights.keys().first_where(each => @equation(each).is_hidden) else return []
    @eliminate(row, :total(other))
  }

  @pivot_blocks(@equation(total).solved_rows.keys())
}

// A sum of blocks can only follow from the totals if it has one of these.
internal fn Equations.tied_blocks(self) -> List<BlockId> { @pivot_blocks(@rows_by_pivot.values()) }

fn Equations.pivot_blocks(self, rows: [RowId]) -> List<BlockId> {
  rows.filter_map(row => if @row(row).pivot is :block(block) { block } else { none })
}

// Whether a reader can get the sum of these blocks from the totals that are shown. Asking takes
// steps, but changes nothing else.
internal fn Equations.can_work_out(edit self, blocks: [BlockId]) -> Bool fails TooHard {
  @unknown_that_changes(blocks) is none
}

// Changes to some blocks that change the sum of these, and no total that's shown. There are none if
// the sum follows from those totals.
internal fn Equations.changes_for(edit self, blocks: [BlockId]) -> List<(BlockId, i32)>?
    fails TooHard {
  unknown = try @unknown_that_changes(blocks)
  needs = @coefficients(unknown, are_solved: true)
  scale = @common_multiple(needs.map(((row, _)) => row))
  var changes = List<(BlockId, i32)>()
  if unknown is :block(block) { changes.push((block, scale)) }
  for (row, needed) in needs {
    :block(block) = @pivot(row) else continue
    changes.push((block, to_i32(-Int(needed) * @per_pivot(row, scale))))
  }

  changes
}

// An unknown that changes the sum of these blocks, when it changes and the pivots balance it. It's
// one of the blocks, or else it's in the row of one that's a pivot.
fn Equations.unknown_that_changes(edit self, blocks: [BlockId]) -> Unknown? fails TooHard {
  rows = blocks.filter_map(block => @rows_by_pivot.get(:block(block)))
  scale = @common_multiple(rows)
  multiples = rows.map(row => (row, @per_pivot(row, scale)))
  for block in blocks {
    if @coefficient_in(multiples, :block(block)) != scale { return :block(block) }
  }

  for row in rows {
    for total, _ in @row(row).weights {
      equation = @equation(total)
      if equation.is_hidden and @coefficient_in(multiples, :total(total)) != 0 {
        return :total(total)
      }

      for block in equation.blocks {
        spend(edit @steps_left, rows.size)
        if @coefficient_in(multiples, :block(block)) != 0 and not blocks.has(block) {
          return :block(block)
        }
      }
    }
  }

  none
}

// A number that each of these rows' pivots can balance with a whole change.
fn Equations.common_multiple(self, rows: [RowId]) -> i32 fails TooHard {
  var scale: i32 = 1
  for row in rows {
    scale = to_i32(balanceable(scale, 1, @coefficient(row, @pivot(row))))
  }

  scale
}

fn Equations.per_pivot(self, row: RowId, amount: i32) -> i32 fails TooHard {
  divided(amount, @coefficient(row, @pivot(row)))
}

// How many times the unknown counts in the row.
fn Equations.coefficient(self, row: RowId, unknown: Unknown) -> i32 fails TooHard {
  weights = @row(row).weights
  var sum: i32 = 0
  for total in @totals_over(unknown) { sum = to_i32(Int(sum) + (weights.get(total) else 0)) }
  sum
}

// The same for a sum of multiples of rows.
fn Equations.coefficient_in(self, multiples: [(RowId, i32)], unknown: Unknown) -> i128
    fails TooHard {
  multiples.map(((row, times)) => Int(@coefficient(row, unknown)) * times).sum(each => i128(each))
}

// Each row that the unknown counts in, of the solved rows or of the open ones, and how many times.
fn Equations.coefficients(self, unknown: Unknown, are_solved: Bool) -> List<(RowId, i32)>
    fails TooHard {
  var rows = Set<RowId>()
  for total in @totals_over(unknown) { rows.add_all(@rows_with(total, are_solved)) }
  rows.map(row => (row, @coefficient(row, unknown))).filter(((_, times)) => times != 0)
}

fn Equations.open_coefficients(edit self, unknown: Unknown) -> List<(RowId, i32)> fails TooHard {
  found = @coefficients(unknown, are_solved: false)
  spend(edit @steps_left, found.size)
  found
}

// Makes the unknown a pivot, unless it cancels out of every open row.
fn Equations.solve_for(edit self, unknown: Unknown) fails TooHard {
  open = @open_coefficients(unknown)
  (best, _) = open.min_by(((row, times)) => (Int(times).abs(), @row(row).weights.size)) else return
  @eliminate(best, unknown)
}

// Makes the unknown this open row's pivot, and takes it out of every other row.
fn Equations.eliminate(edit self, row: RowId, pivot: Unknown) fails TooHard {
  others = @coefficients(pivot, are_solved: false) + @coefficients(pivot, are_solved: true)
  @set_pivot(row, pivot)
  @rows_by_pivot[pivot] = row
  (own, source) = (@coefficient(row, pivot), copy @row(row).weights)
  for (other, times) in others {
    if other == row { continue }
    common = Int(own).gcd(times) * Int(own).sign()
    @subtract(other, divided(own, common), divided(times, common), source)
  }
}

// Scales the row, and takes the source's weights from it so many times.
fn Equations.subtract(edit self, row: RowId, scale: i32, times: i32, source: Map<TotalId, i32>)
    fails TooHard {
  if scale != 1 {
    spend(edit @steps_left, @row(row).weights.size)
    for _, edit weight in @row(row).weights { weight = to_i32(Int(weight) * scale) }
  }

  spend(edit @steps_left, source.size)
  is_solved = @row(row).pivot is not none
  for total, weight in source {
    left = to_i32((@row(row).weights.get(total) else 0) - Int(times) * weight)
    if left == 0 {
      @row(row).weights.swap_remove(total)
      @rows_with(total, is_solved).swap_remove(row)
    } else if @row(row).weights.put(total, left) is none {
      @rows_with(total, is_solved).add(row)
    }
  }

  if scale != 1 { @row(row).reduce() }
}

// Puts the row in its lowest terms.
fn SparseRow.reduce(edit self) fails TooHard {
  var divisor = 0
  for _, weight in @weights { divisor = divisor.gcd(weight) }
  for _, edit weight in @weights { weight = divided(weight, divisor) }
}

fn Equations.set_pivot(edit self, row: RowId, pivot: Unknown?) {
  @row(row).pivot = pivot
  for total in @row(row).weights.keys() {
    @rows_with(total, pivot is none).swap_remove(row)
    @rows_with(total, pivot is not none).add(row)
  }
}

fn spend(edit steps_left: Int, steps: Size) fails TooHard {
  if steps > steps_left { fail TooHard {} }
  steps_left -= steps
}

fn divided(number: Int, factor: Int) -> i32 fails TooHard { to_i32(quotient(number, factor)) }

inline fn Equations.equation(self, total: TotalId) -> edit Equation {
  @by_total.get(total) else panic("the total has an equation")
}

inline fn Equations.row(self, row: RowId) -> edit SparseRow {
  @rows.get(Int(row)) else panic("the id is one of these rows'")
}

fn Equations.pivot(self, row: RowId) -> Unknown { @row(row).pivot else panic("the row is solved") }

inline fn Equations.rows_with(self, total: TotalId, are_solved: Bool) -> edit Set<RowId> {
  if are_solved { @equation(total).solved_rows } else { @equation(total).open_rows }
}

// The totals whose equations have the unknown.
fn Equations.totals_over(self, unknown: Unknown) -> List<TotalId> {
  match unknown {
    :total(total) => [total]
    :block(block) => @totals_by_block.get(block) else panic("each block is in a total")
  }
}
