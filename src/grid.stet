// The lines of a release and the sums that tie them together, which is all that the choice of
// hidden lines gets to see. There are no amounts here.
//
// A *block* is a cell of the table that keeps the first level of every classification, and all of
// any headline's levels. So the top totals and the headline's lines are all sums of whole blocks.
import ./keys { Grain, Key }
import ./layout { Axis, Layout }
import ./listing { Count, depth_of, one_coarser }

internal type LineId = index of Grid.lines
internal type SumId = index of Grid.sums

// A sum with more lines than this is too long to go through for each small line.
internal const large_sum = 128

// A line's place in a sum: 1 for a part, and -1 for the total, so that the terms come to zero.
internal data Term { sum: SumId, sign: i8 }

internal data GridLine {
  key: Key,
  records: Int,
  // How many levels it keeps, over all the classifications, so the grand total's is 0.
  depth: Size,
  // A line of the headline is never hidden, so no shift may change it.
  is_headline: Bool,
  is_hidden: Bool = false,
  // Those in large sums come last.
  terms: List<Term> = [],
}

// It's in no sums yet.
fn GridLine.new(layout: Layout, count: Count, headline: Grain?) -> GridLine {
  depth = Size.of(layout.axes.sum(axis => i128(depth_of(axis, count.grain))))
  GridLine {
    key: count.key,
    records: count.records,
    depth: depth else panic("each level takes a bit of the key"),
    is_headline: headline is some(kept) and kept.covers(count.grain),
  }
}

// Whether it's in the finest table, and so isn't the total of any other lines.
internal fn GridLine.is_cell(self) -> Bool { @terms.all(term => term.sign > 0) }

// A top total keeps the first level of one classification, and totals over the others.
internal fn GridLine.is_shown_top_total(self) -> Bool { @depth == 1 and not @is_hidden }

// What lies between a sum's parts. Each block is inside one cell of the headline, so parts that are
// in different cells of it are in different blocks too.
type Border =
  // The level is finer than the blocks'.
  | within_blocks
  // It's a classification's first level, and the headline doesn't keep it.
  | between_blocks
  // The headline keeps the level.
  | between_headline_cells

// The border between a line of this grain and its siblings in the classification.
fn Border.of(axis: Axis, grain: Grain, headline: Grain?) -> Border {
  if headline is some(kept) and kept.covers(Grain { mask: grain.mask & axis.span }) {
    :between_headline_cells
  } else if depth_of(axis, grain) == 1 {
    :between_blocks
  } else {
    :within_blocks
  }
}

// A subtotal, split by one level of the classification that has the bits in `span`.
internal type Sum {
  internal readonly span: u64,
  border: Border,
  // The total, and then its parts, those with the fewest records first.
  internal readonly lines: List<LineId>,
  internal readonly hidden_count: Size = 0,
} where lines.size > 0

internal fn Sum.total(self) -> LineId { @lines[0] }

internal fn Sum.parts(self) -> [LineId] { @lines[1..] }

// Whether no two of its parts are in the same cell of the headline.
internal fn Sum.splits_headline(self) -> Bool { @border is :between_headline_cells }

// Whether no two of its parts are in the same block.
internal fn Sum.splits_blocks(self) -> Bool { @border is not :within_blocks }

internal type Grid {
  internal readonly lines: List<GridLine>,
  internal readonly sums: List<Sum> = [],
  cells_by_word: Map<u64, LineId> = Map(),
  internal readonly max_depth: Size,
}

// The lines keep the listing's order, and none is hidden yet.
internal fn Grid.new(layout: Layout, counts: [Count], headline: Grain?) -> Grid {
  lines = counts.map(count => GridLine(layout, count, headline))
  var grid = Grid { max_depth: lines.max_by(line => line.depth)?.depth else 0, lines }
  grid.add_sums(layout, counts, headline)
  grid.put_large_sums_last()
  grid.index_cells()
  grid
}

// Each line gets its terms from the last classification to the first.
fn Grid.add_sums(edit self, layout: Layout, counts: [Count], headline: Grain?) {
  require counts.size == @lines.size

  var ids = Map<(u64, u64), LineId>()
  for at, count in counts {
    ids[(count.grain.mask, count.key.word)] = LineId.at(@lines, at)
  }

  for axis in reverse layout.axes {
    for (total, border), parts in families_in(axis, ids, headline) {
      @add_sum(axis, border, total, parts)
    }
  }
}

// Each subtotal's parts in one classification. `ids` has each line by its grain's mask and its
// key's word.
fn families_in(
  axis: Axis,
  ids: Map<(u64, u64), LineId>,
  headline: Grain?,
) -> Map<(LineId, Border), List<LineId>> {
  var families = Map<(LineId, Border), List<LineId>>()
  for (mask, word), id in ids {
    above = one_coarser(axis, Grain { mask }) else continue
    total = ids.get((above.mask, word & above.mask)) else panic("every subtotal is listed")
    families.get_or_insert((total, Border.of(axis, Grain { mask }, headline)), []).push(id)
  }

  families
}

fn Grid.add_sum(edit self, axis: Axis, border: Border, total: LineId, parts: [LineId]) {
  lines = [total] + parts.sorted_by(id => @line(id).records)
  @sums.push(Sum { span: axis.span, border, lines })
  sum = SumId.at(@sums, @sums.size - 1)
  @line(total).terms.push(Term { sum, sign: -1 })
  for id in parts { @line(id).terms.push(Term { sum, sign: 1 }) }
}

// A search goes through a line's sums in order, so it has then ruled out what it can before it
// reaches a large one. The large ones go by size. The others all count as the same size, and so
// keep their order, which decides between shifts that cost the same.
fn Grid.put_large_sums_last(edit self) {
  for id in @sums.filter(sum => sum.lines.size > large_sum).flat_map(sum => sum.lines) {
    terms = @line(id).terms.sorted_by(term => max(@sum(term.sum).lines.size, large_sum))
    @line(id).terms = terms
  }
}

fn Grid.index_cells(edit self) {
  for id: LineId, line in @lines {
    if line.is_cell() { @cells_by_word[line.key.word] = id }
  }
}

internal inline fn Grid.line(self, id: LineId) -> edit GridLine {
  @lines.get(Int(id)) else panic("the id is one of this grid's")
}

internal inline fn Grid.sum(self, id: SumId) -> edit Sum {
  @sums.get(Int(id)) else panic("the id is one of this grid's")
}

// The grand total comes first, and is in every headline.
internal fn Grid.has_headline(self) -> Bool { @lines.first()?.is_headline else false }

// The cell of the finest table that has this key, unless it's empty.
internal inline fn Grid.cell_at(self, word: u64) -> LineId? { @cells_by_word.get(word) }

// The sums that the line is a part of, which is one for each classification that it's split by.
internal fn Grid.sums_over(self, id: LineId) -> List<SumId> {
  @line(id).terms.filter(term => term.sign > 0).map(term => term.sum)
}

// The line itself, and every subtotal that it's in by way of the wanted sums, the nearest first.
internal fn Grid.lines_over(self, id: LineId, is_wanted: pure fn(Sum) -> Bool) -> List<LineId> {
  var found = List<LineId>(), level: List<LineId> = [id]
  while not level.is_empty() {
    found.extend(level)
    sums = level.flat_map(each => @sums_over(each)).filter(sum => is_wanted(@sum(sum)))
    level = Set.of(sums.map(sum => @sum(sum).total())).keys()
  }

  found
}

// The first of the wanted sums that has the line as its total.
inline fn Grid.sum_under(self, id: LineId, is_wanted: pure fn(Sum) -> Bool) -> SumId? {
  @line(id).terms.first_where(term => term.sign < 0 and is_wanted(@sum(term.sum)))?.sum
}

// A cell in the line.
internal fn Grid.cell_under(self, id: LineId) -> LineId { @part_under(id, _ => true) }

// Goes down through the sums that are wanted for as long as there is one, and always to the part
// with the fewest records.
internal fn Grid.part_under(self, id: LineId, is_wanted: pure fn(Sum) -> Bool) -> LineId {
  var at = id
  while @sum_under(at, is_wanted) is some(sum) {
    at = @sum(sum).parts().first() else panic("a subtotal has a part")
  }

  at
}

// Splits the line by the sums that are wanted, and each part in turn, for as long as there is one.
internal fn Grid.parts_under(self, id: LineId, is_wanted: pure fn(Sum) -> Bool) -> List<LineId> {
  var found = List<LineId>(), waiting: List<LineId> = [id]
  while waiting.pop() is some(at) {
    if @sum_under(at, is_wanted) is some(sum) {
      waiting.extend(@sum(sum).parts())
    } else {
      found.push(at)
    }
  }

  found.reverse()
  found
}

internal fn Grid.hide(edit self, id: LineId) { @set_hidden(id, true) }

internal fn Grid.show(edit self, id: LineId) { @set_hidden(id, false) }

fn Grid.set_hidden(edit self, id: LineId, is_hidden: Bool) {
  if replace(edit @line(id).is_hidden, is_hidden) == is_hidden { return }
  for term in copy @line(id).terms {
    edit sum = @sum(term.sum)
    sum.hidden_count = Size.of(sum.hidden_count + if is_hidden { 1 } else { -1 })
      else panic("a line is only counted once")
  }
}
