// The lines of a release and the sums that tie them together, which is all that the choice of
// hidden lines gets to see. There are no amounts here.
import ./keys { Grain, Key }
import ./layout { Axis, Layout }
import ./listing { Count, depth_of, one_coarser }

internal type LineId = index of Grid.lines
internal type SumId = index of Grid.sums

// A sum with more lines than this is too long to go through for each small line.
internal const large_sum = 128

// A line's place in a sum: 1 for a part, and -1 for the total, so that the terms come to zero.
internal data Term { sum: SumId, sign: i8 }

internal data GridLine {
  key: Key,
  records: Int,
  // How many levels it keeps, over all the classifications, so the grand total's is 0.
  depth: Size,
  // A line of the headline is never hidden, so no shift may change it.
  is_headline: Bool,
  is_hidden: Bool = false,
  // Those in large sums come last, so a search has ruled out what it can before it reaches one.
  terms: List<Term> = [],
}

// Whether it's in the finest table, and so isn't the total of any other lines.
internal fn GridLine.is_cell(self) -> Bool { @terms.all(term => term.sign > 0) }

// A top total keeps the first level of one classification, and totals over the others.
internal fn GridLine.is_shown_top_total(self) -> Bool { @depth == 1 and not @is_hidden }

// A subtotal, split by one level of the classification that has the bits in `span`.
internal data Sum {
  span: u64,
  // Whether the headline keeps that level, so that no two parts are in the same headline cell.
  splits_headline: Bool,
  // Whether the headline or a top total keeps that level, so that no two parts are in one block.
  splits_blocks: Bool,
  // The total, and then its parts, those with the fewest records first.
  lines: List<LineId>,
  hidden_count: Size = 0,
} where lines.size > 0

internal fn Sum.total(self) -> LineId { @lines[0] }

internal fn Sum.parts(self) -> [LineId] { @lines[1..] }

internal type Grid {
  internal readonly lines: List<GridLine>,
  internal readonly sums: List<Sum> = [],
  cells_by_word: Map<u64, LineId> = Map(),
  internal readonly max_depth: Size,
}

// The lines keep the listing's order, and none is hidden yet.
internal fn Grid.new(layout: Layout, counts: [Count], headline: Grain?) -> Grid {
  lines = counts.map(count => {
    depth = Size.of(layout.axes.sum(axis => i128(depth_of(axis, count.grain))))
    GridLine {
      key: count.key,
      records: count.records,
      depth: depth else panic("each level takes a bit of the key"),
      is_headline: headline is some(kept) and kept.covers(count.grain),
    }
  })

  var grid = Grid { max_depth: lines.max_by(line => line.depth)?.depth else 0, lines }
  var ids = Map<(u64, u64), LineId>()
  for at, count in counts {
    ids[(count.grain.mask, count.key.word)] = LineId.at(grid.lines, at)
  }

  for axis in reverse layout.axes { grid.add_sums(axis, ids, headline) }
  for id in grid.sums.filter(sum => sum.lines.size > large_sum).flat_map(sum => sum.lines) {
    terms = grid.line(id).terms.sorted_by(term => max(grid.sum(term.sum).lines.size, large_sum))
    grid.line(id).terms = terms
  }

  for id: LineId, line in grid.lines {
    if line.is_cell() { grid.cells_by_word[line.key.word] = id }
  }

  grid
}

// `ids` has each line by its grain's mask and its key's word.
fn Grid.add_sums(edit self, axis: Axis, ids: Map<(u64, u64), LineId>, headline: Grain?) {
  var families = Map<(LineId, Bool, Bool), List<LineId>>()
  for (mask, word), id in ids {
    above = one_coarser(axis, Grain { mask }) else continue
    total = ids.get((above.mask, word & above.mask)) else panic("every subtotal is listed")
    splits_headline = headline is some(kept) and kept.covers(Grain { mask: mask & axis.span })
    splits_blocks = splits_headline or above.mask & axis.span == 0
    families.get_or_insert((total, splits_headline, splits_blocks), []).push(id)
  }

  for (total, splits_headline, splits_blocks), parts in families {
    lines = [total] + parts.sorted_by(id => @line(id).records)
    @sums.push(Sum { span: axis.span, splits_headline, splits_blocks, lines })
    sum = SumId.at(@sums, @sums.size - 1)
    @line(total).terms.push(Term { sum, sign: -1 })
    for id in parts { @line(id).terms.push(Term { sum, sign: 1 }) }
  }
}

internal inline fn Grid.line(self, id: LineId) -> edit GridLine {
  @lines.get(Int(id)) else panic("the id is one of this grid's")
}

internal inline fn Grid.sum(self, id: SumId) -> edit Sum {
  @sums.get(Int(id)) else panic("the id is one of this grid's")
}

// The grand total comes first, and is in every headline.
internal fn Grid.has_headline(self) -> Bool { @lines.first()?.is_headline else false }

// The cell of the finest table that has this key, unless it's empty.
internal inline fn Grid.cell_at(self, word: u64) -> LineId? { @cells_by_word.get(word) }

// The sums that the line is a part of, which is one for each classification that it's split by.
internal fn Grid.sums_over(self, id: LineId) -> List<SumId> {
  @line(id).terms.filter(term => term.sign > 0).map(term => term.sum)
}

// A cell in the line.
internal fn Grid.cell_under(self, id: LineId) -> LineId { @part_under(id, _ => true) }

// Goes down through the sums that are wanted for as long as there is one, and always to the part
// with the fewest records.
internal fn Grid.part_under(self, id: LineId, is_wanted: pure fn(Sum) -> Bool) -> LineId {
  var at = id
  while @line(at).terms.first_where(term => term.sign < 0 and is_wanted(@sum(term.sum)))
      is some(split) {
    at = @sum(split.sum).parts().first() else panic("a subtotal has a part")
  }

  at
}

// Splits the line by the sums that are wanted, and each part in turn, for as long as there is one.
internal fn Grid.parts_under(self, id: LineId, is_wanted: pure fn(Sum) -> Bool) -> List<LineId> {
  var found = List<LineId>(), waiting: List<LineId> = [id]
  while waiting.pop() is some(at) {
    if @line(at).terms.first_where(term => term.sign < 0 and is_wanted(@sum(term.sum)))
        is some(split) {
      waiting.extend(@sum(split.sum).parts())
    } else {
      found.push(at)
    }
  }

  found.reverse()
  found
}

internal fn Grid.hide(edit self, id: LineId) { @set_hidden(id, true) }

internal fn Grid.show(edit self, id: LineId) { @set_hidden(id, false) }

fn Grid.set_hidden(edit self, id: LineId, is_hidden: Bool) {
  if replace(edit @line(id).is_hidden, is_hidden) == is_hidden { return }
  for term in copy @line(id).terms {
    edit sum = @sum(term.sum)
    sum.hidden_count = Size.of(sum.hidden_count + if is_hidden { 1 } else { -1 })
      else panic("a line is only counted once")
  }
}
