// A table with its subtotals, in which the small lines can't be read or worked out.
import ./cells { Total }
import ./keys { Grain, Key }
import ./layout { ForeignKey, Layout }
import ./listing { Entry, listing }
import ./protection { protecting_shift }
import ./tables { GrainError, Label, Table, labels_at }

// A cell or a subtotal. Its grain is the coarsest that gives it its labels, and it has no total if
// it's hidden.
pub data Line { grain: Grain, key: Key, total: Total? }

pub type Release {
  layout: Frozen<Layout>,
  // In the order of the trees. A subtotal comes before its parts, and an unspecified share before
  // its siblings.
  pub readonly lines: List<Line>,
}

pub data ThresholdTooLow { threshold: Int }

ThresholdTooLow is Shown {
  fn text(self) -> Text { "a threshold has to be at least 1, and not {@threshold}" }
}

internal fn Release.new(source: Table, threshold: Int) -> Release {
  entries = listing(source)
  offsets = protecting_shift(source.layout, entries.map(entry => entry.count()), threshold)
  shift = source.with_amounts(key => offsets.get(key.word) else 0)
  Release { layout: source.layout, lines: hide_changed(entries, listing(shift), threshold) }
}

// Hides just the lines that the shift changes. Its totals have been added up afresh, so a fault in
// the search for it could stop a release, but couldn't give a line away.
fn hide_changed(entries: [Entry], changes: [Entry], threshold: Int) -> List<Line> {
  if changes.size != entries.size { panic("the shift has the same lines") }
  List.filled_by(entries.size, at => {
    (entry, change) = (entries[at], changes[at])
    if change.count() != entry.count() { panic("the shift has the same lines") }
    is_shown = change.total.amount == 0
    if is_shown and entry.total.records < threshold { panic("the shift changes every small line") }
    Line { grain: entry.grain, key: entry.key, total: if is_shown { entry.total } else { none } }
  })
}

// Names a line, hidden or not, with a label for each classification.
pub fn Release.labels(self, line: Line) -> List<Label> fails ForeignKey | GrainError {
  if not @layout.has_grain(line.grain) { fail GrainError.foreign }
  labels_at(@layout, line.grain, line.key)
}
