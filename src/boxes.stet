// Finds a shift in the shape of a box. A cell and one sibling in each classification mark out its
// corners, which go up and down in turn, so that no subtotal changes. In a table with few empty
// cells that's quick to find, however many classifications there are.
import ./grid { Grid, LineId, SumId }
import ./shifts { Shift }

// A search settles for the best box so far once it has looked up this many corners.
const max_lookups = 20_000

// A box is flat in a classification if it takes no sibling there, and then subtotals do change.
data Price { flat_sides: Int = 0, shown_corners: Int = 0, records: Int = 0 }

Price is Ordered

type Search {
  corners: List<(LineId, Int)>,
  best: List<(LineId, Int)>? = none,
  to_beat: Price,
  lookups_left: Size = max_lookups,
}

// A box from a hidden cell, whose other corners are hidden too. That search can rule much more out.
internal fn free_box(grid: Grid, cell: LineId) -> Shift? {
  Shift { changes: try best_corners(grid, cell, Price { shown_corners: 1 }) }
}

// Returns none if none of the cell's siblings is a cell, or none in the same cell of a headline.
internal fn cheap_box(grid: Grid, cell: LineId) -> Shift? {
  Shift.of_cells(grid, try best_corners(grid, cell, Price {
    flat_sides: grid.line(cell).terms.size,
  }))
}

fn best_corners(grid: Grid, cell: LineId, to_beat: Price) -> List<(LineId, Int)>? {
  var search = Search { corners: [(cell, 1)], to_beat }
  search.extend(grid, grid.sums_over(cell), Price {}, grid.has_headline())
  search.best
}

// Tries each way of extending the corners along these sums. They change the headline until the box
// has a side that's within one of its cells.
fn Search.extend(edit self, grid: Grid, sums: [SumId], price: Price, changes_headline: Bool) {
  decreases sums.size

  if price >= @to_beat { return }
  if changes_headline and sums.all(sum => grid.sum(sum).splits_headline()) { return }
  if sums.is_empty() {
    (@best, @to_beat) = (@corners, price)
    return
  }

  (cell, _) = @corners.first() else panic("the box starts from a cell")
  (sum, count) = (grid.sum(sums[0]), @corners.size)
  for sibling in sum.parts() {
    if @lookups_left == 0 or price >= @to_beat { break }

    // Beside a branch that ends early, a sibling may be a subtotal.
    if sibling == cell or not grid.line(sibling).is_cell() { continue }
    if @mirror(grid, sum.span, grid.line(sibling).key.word, price) is some(doubled) {
      // allow(deep-input): a cell is in one sum for each classification, so in at most 64.
      @extend(grid, sums[1..], doubled, changes_headline and sum.splits_headline())
    }

    @corners.truncate(count)
  }

  @extend(grid, sums[1..], price.plus(Price { flat_sides: 1 }), changes_headline)
}

// Adds each corner's opposite, which has the sibling's digits in this span. Stops, and returns
// none, if one is empty or makes the box too dear.
fn Search.mirror(edit self, grid: Grid, span: u64, sibling: u64, price: Price) -> Price? {
  var total = price
  for at in 0..@corners.size {
    (corner, by) = @corners[at]
    if @lookups_left > 0 { @lookups_left -= 1 }
    opposite = try grid.cell_at((grid.line(corner).key.word & ~span) | (sibling & span))
    line = grid.line(opposite)
    if not line.is_hidden {
      total = total.plus(Price { shown_corners: 1, records: line.records })
    }

    if total >= @to_beat { return none }
    @corners.push((opposite, if by > 0 { -1 } else { 1 }))
  }

  total
}

fn Price.plus(self, other: Price) -> Price {
  Price {
    flat_sides: @flat_sides.checked_add(other.flat_sides) else panic("a box has few sides"),
    shown_corners: @shown_corners.checked_add(other.shown_corners) else panic("they fit in memory"),
    records: @records.checked_add(other.records) else panic("a total has fewer than 2^63 records"),
  }
}
