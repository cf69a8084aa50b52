// The totals at one grain.
import ./cells { Cell, Total, total_near }
import ./dense_rollup { rolled_up_densely }
import ./figures {
  have_same_records, is_table, is_table_of, is_total_of, key_is_shared, lookup_is_total,
}
import ./keys { Grain, Key }
import ./layout { ForeignKey, Layout, masked_key_is_named, span_is_apart }
import ./rollup { rolled_up }

pub type Table {
  pub readonly layout: Frozen<Layout>,
  pub readonly grain: Grain,
  // Only the cells that have records, in the order of their keys. An unspecified share comes before
  // its siblings.
  pub readonly cells: List<Cell>,
}
  claim is_table(@cells, @grain), @layout.has_grain(@grain)
  claim every cell in @cells { @layout.names(cell.key.word) }

pub type GrainError = too_fine | no_finer_level | foreign

GrainError is Shown {
  fn text(self) -> Text {
    match self {
      :too_fine => "the grain has a level that has already been totalled over"
      :no_finer_level => "the grain is already at the classification's last level"
      :foreign => "the grain was made by another layout"
    }
  }
}

// What a cell stands for in one classification.
pub type Label =
  // The table totals over this classification.
  | all
  // A category at the table's level, or one whose branch ends above it.
  | category(Str)
  // The records that were coded to this category but to none of its children. The code is "" for
  // those that weren't coded at all.
  | unspecified(Str)

Label is Shown {
  fn text(self) -> Text {
    match self {
      :all => "all"
      :category(code) => if needs_quotes(code) { "\"{code}\"" } else { code }
      :unspecified(code) => if code.is_empty() { "unspecified" } else { "{code} unspecified" }
    }
  }
}

// Whether the bare code could be taken for a total, an unspecified share or another code in quotes.
fn needs_quotes(code: Str) -> Bool {
  code is "all" | "unspecified" or code.ends_with(" unspecified") or code.starts_with("\"")
}

internal fn Table.finest(take layout: Frozen<Layout>, take cells: List<Cell>) -> Table {
  proved require is_table(cells, layout.finest()),
    every cell in cells { layout.names(cell.key.word) }

  prove every at, axis in layout.axes { layout.finest().mask & axis.span == axis.span } by {
    span_is_apart(layout, at)
  }

  Table { grain: layout.finest(), layout, cells }
}

// The total of the cell that a record with this key falls in. So in a table of districts, a
// province's key finds only that province's unspecified share.
pub fn Table.total(self, key: Key) -> Total fails ForeignKey {
  claim never allocates
  claim succeeds == @layout.names(key.word)
  claim if succeeds {
    is_total_of(result, @cells, @grain.mask, key.coarsened(@grain).word)
  }

  if not @layout.has(key) { fail ForeignKey { key } }
  wanted = key.coarsened(@grain)
  at = @cells.partition_point(cell => cell.key.word < wanted.word)
  total = if @cells.get(at) is some(cell) and cell.key == wanted { cell.total() } else { Total {} }
  proof lookup_is_total(total, @cells, @cells, @grain, wanted)
  total
}

// Takes a key of this table's own grain, and a cursor that makes a search in order quick.
internal inline fn Table.total_near(self, key: Key, edit cursor: Size) -> Total {
  claim is_total_of(result, @cells, @grain.mask, key.word)

  total = total_near(@cells, key, edit cursor)
  proof lookup_is_total(total, @cells, @cells, @grain, key)
  total
}

// Names the cell that a key falls in, with a label for each classification.
pub fn Table.labels(self, key: Key) -> List<Label> fails ForeignKey {
  claim succeeds == @layout.names(key.word)

  labels_at(@layout, @grain, key)
}

internal inline fn labels_at(layout: Layout, grain: Grain, key: Key) -> List<Label>
    fails ForeignKey {
  claim succeeds == layout.names(key.word)

  if not layout.has(key) { fail ForeignKey { key } }
  var labels = List<Label>()
  labels.reserve_exact(layout.axes.size)
  for axis in layout.axes {
    node = axis.node_of(key.coarsened(grain))
    labels.push(
      if axis.divides(node, grain) {
        :unspecified(node.code)
      } else if node.depth == 0 {
        :all
      } else {
        :category(node.code)
      }
    )
  }

  labels
}

// It's the one table that the source's cells add up to at its grain.
pub spec fn Table.comes_from(self, source: Table) -> Bool {
  identical(@layout, source.layout)
    and source.grain.covers(@grain)
    and is_table_of(@cells, source.cells, @grain)
}

internal proof fn sources_chain(first: Table, second: Table, third: Table) {
  require second.comes_from(first), third.comes_from(second)

  claim third.comes_from(first)
}

internal proof fn sources_meet(source: Table, finer: Table, coarser: Table) {
  require finer.comes_from(source), coarser.comes_from(source), finer.grain.covers(coarser.grain)

  claim coarser.comes_from(finer)
}

// Adds this table up into a coarser one.
pub fn Table.coarsened(self, grain: Grain) -> Table fails GrainError {
  claim succeeds == (@layout.has_grain(grain) and @grain.covers(grain))
  claim if succeeds { result.grain == grain and result.comes_from(self) }

  if not @layout.has_grain(grain) { fail :foreign }
  if not @grain.covers(grain) { fail :too_fine }
  cells = rolled_up_densely(@layout, @cells, @grain, grain) else rolled_up(@cells, grain)
  prove every at, cell in cells { @layout.names(cell.key.word) } by {
    key_is_shared(cells, @cells, grain, at)
    prove every each in @cells { @layout.names(each.key.word & grain.mask) } by {
      masked_key_is_named(@layout, each.key.word, grain)
    }
  }

  Table { layout: @layout, grain, cells }
}

// The same cells and records, with other amounts.
internal fn Table.with_amounts(self, amount_of: pure fn(Key) -> Int) -> Table {
  claim have_same_records(result.cells, @cells)

  cells = @cells.map(cell => Cell { ..cell, amount: amount_of(cell.key) })
  Table { layout: @layout, grain: @grain, cells }
}
