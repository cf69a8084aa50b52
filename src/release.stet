// A table with its subtotals, in which the small lines can't be read or worked out.
import ./cells { Cell, Total }
import ./figures { Figure, figure_needs_item, have_same_records, is_total_of, lookup_is_total }
import ./keys { Grain, Key }
import ./layout { ForeignKey, Layout }
import ./listing { Entry, listing }
import ./protection { protecting_shift }
import ./tables { GrainError, Label, Table, labels_at }

// A cell or a subtotal. Its grain is the coarsest that gives it its labels, and it has no total if
// it's hidden.
pub data Line { grain: Grain, key: Key, total: Total? }

pub spec fn Line.records_in(self, cells: [Cell]) -> Int {
  Figure { mask: @grain.mask, word: @key.word }.over(cells)
}

pub spec fn Line.amount_in(self, cells: [Cell]) -> Int {
  Figure { mask: @grain.mask, word: @key.word, is_amount: true }.over(cells)
}

// Each line has records. One that's shown isn't small, and has its true figures.
pub spec fn are_read_from(lines: [Line], cells: [Cell], threshold: Int) -> Bool {
  every line in lines {
    line.records_in(cells) > 0
      and if line.total is some(total) {
        total.records >= threshold and is_total_of(total, cells, line.grain.mask, line.key.word)
      }
  }
}

// Adding the shift's amounts to the true ones would change every hidden line and no shown one. Any
// sum of multiples of shown lines would then stay the same, so none of those gives a hidden line.
pub spec fn changes_just_hidden(shift: [Cell], lines: [Line]) -> Bool {
  every line in lines { (line.amount_in(shift) != 0) == (line.total is none) }
}

pub spec fn are_protected(lines: [Line], cells: [Cell]) -> Bool {
  any shift: List<Cell> {
    have_same_records(shift, cells) and changes_just_hidden(shift, lines)
  }
}

// No line is hidden whose grain is the headline's or a coarser one.
pub spec fn show_headline(lines: [Line], headline: Grain) -> Bool {
  every line in lines { line.total is not none or not headline.covers(line.grain) }
}

// At this grain, the key's cell has records, but fewer than the threshold.
pub spec fn is_small(key: Key, grain: Grain, cells: [Cell], threshold: Int) -> Bool {
  0 < Figure { mask: grain.mask, word: key.word }.over(cells) < threshold
}

pub type Release {
  layout: Frozen<Layout>,
  // In the order of the trees. A subtotal comes before its parts, and an unspecified share before
  // its siblings.
  pub readonly lines: List<Line>,
}

pub data ThresholdTooLow { threshold: Int }

ThresholdTooLow is Shown {
  fn text(self) -> Text { "a threshold has to be at least 1, and not {@threshold}" }
}

pub type HeadlineError = too_fine | foreign

HeadlineError is Shown {
  fn text(self) -> Text {
    match self {
      :too_fine => "the headline is too fine, as it has a level that the release doesn't"
      :foreign => "the headline can't belong to this layout, so it was made by another layout"
    }
  }
}

// The key is that of the first cell in the headline's table with fewer records than the threshold.
pub data SmallHeadline { key: Key }

SmallHeadline is Shown {
  fn text(self) -> Text { "the headline has a line with too few records to be shown" }
}

// Refuses a headline at this grain if it can't be made from the source, or if it has a small cell.
internal fn check_headline(source: Table, grain: Grain, threshold: Int)
    fails HeadlineError | SmallHeadline {
  claim if not source.layout.has_grain(grain) {
    fails HeadlineError.foreign
  } else if not source.grain.covers(grain) {
    fails HeadlineError.too_fine
  } else if any key: Key { is_small(key, grain, source.cells, threshold) } {
    fails SmallHeadline { .. }
  } else {
    succeeds
  }

  claim if fails SmallHeadline { key } { is_small(key, grain, source.cells, threshold) }

  headline = source.coarsened(grain) catch e {
    fail if e is :foreign { HeadlineError.foreign } else { HeadlineError.too_fine }
  }

  cells = headline.cells
  prove every cell in cells {
    is_total_of(cell.total(), source.cells, grain.mask, cell.key.word)
  } by {
    lookup_is_total(cell.total(), cells, source.cells, grain, cell.key)
  }

  prove every key: Key {
    Figure { mask: grain.mask, word: key.word }.over(source.cells) == 0
      or any cell in cells { cell.key == key }
  } by {
    figure_needs_item(Figure { mask: grain.mask, word: key.word }, cells)
  }

  if cells.first_where(cell => cell.records < threshold) is some(small) {
    fail SmallHeadline { key: small.key }
  }
}

// No line of the headline may be small.
internal fn Release.new(source: Table, threshold: Int, headline: Grain?) -> Release {
  claim are_read_from(result.lines, source.cells, threshold),
    are_protected(result.lines, source.cells)
  claim if headline is some(kept) { show_headline(result.lines, kept) }

  entries = listing(source)
  offsets =
    protecting_shift(source.layout, entries.map(entry => entry.count()), threshold, headline)
  shift = source.with_amounts(key => offsets.get(key.word) else 0)
  lines = hide_changed(entries, listing(shift), threshold)
  prove changes_just_hidden(shift.cells, lines)
  if headline is some(kept) and lines.any(line => kept.covers(line.grain) and line.total is none) {
    panic("the shift leaves the headline alone")
  }

  Release { layout: source.layout, lines }
}

// Hides just the lines that the shift changes. Its totals have been added up afresh, so a fault in
// the search for it could stop a release, but couldn't give a line away.
fn hide_changed(entries: [Entry], changes: [Entry], threshold: Int) -> List<Line> {
  claim result.size == entries.size, changes.size == entries.size
  claim every at, line in result {
    line.grain == entries[at].grain
      and line.key == entries[at].key
      and line.grain == changes[at].grain
      and line.key == changes[at].key
      and if line.total is some(total) {
        total == entries[at].total and total.records >= threshold and changes[at].total.amount == 0
      } else {
        changes[at].total.amount != 0
      }
  }

  if changes.size != entries.size { panic("the shift has the same lines") }
  List.filled_by(entries.size, at => {
    (entry, change) = (entries[at], changes[at])
    if change.count() != entry.count() { panic("the shift has the same lines") }
    is_shown = change.total.amount == 0
    if is_shown and entry.total.records < threshold { panic("the shift changes every small line") }
    Line { grain: entry.grain, key: entry.key, total: if is_shown { entry.total } else { none } }
  })
}

// Names a line, hidden or not, with a label for each classification.
pub fn Release.labels(self, line: Line) -> List<Label> fails ForeignKey | GrainError {
  if not @layout.has_grain(line.grain) { fail GrainError.foreign }
  labels_at(@layout, line.grain, line.key)
}
