// The totals at one grain.
import ./cells { Cell, Total }
import ./keys { Grain, Key }
import ./layout { Layout }
import ./rollup { rolled_up }

pub type Table {
  pub readonly layout: Frozen<Layout>,
  pub readonly grain: Grain,
  // Only the cells that have records, in the order of their keys. An unspecified share comes before
  // its siblings.
  pub readonly cells: List<Cell>,
}

pub type GrainError = too_fine | foreign

GrainError is Shown {
  fn text(self) -> Text {
    match self {
      :too_fine => "the grain has a level that has already been totalled over"
      :foreign => "the grain was made by another layout"
    }
  }
}

internal fn Table.new(take layout: Frozen<Layout>, grain: Grain, take cells: List<Cell>) -> Table {
  Table { layout, grain, cells }
}

// The total of the cell that a record with this key falls in. So in a table of districts, a
// province's key finds only that province's unspecified share.
pub fn Table.total(self, key: Key) -> Total {
  wanted = key.coarsened(@grain)
  at = @cells.partition_point(cell => cell.key.word < wanted.word)
  if @cells.get(at) is some(cell) and cell.key == wanted { cell.total() } else { Total {} }
}

// Adds this table up into a coarser one.
pub fn Table.coarsened(self, grain: Grain) -> Table fails GrainError {
  if not @layout.has_grain(grain) { fail :foreign }
  if not @grain.covers(grain) { fail :too_fine }
  Table { layout: @layout, grain, cells: rolled_up(@cells, grain) }
}
