// The totals at one grain.
import ./cells { Cell, Total }
import ./keys { Grain, Key }
import ./layout { Layout }

pub type Table {
  pub readonly layout: Frozen<Layout>,
  pub readonly grain: Grain,
  // Only the cells that have records, in the order of their keys. An unspecified share comes before
  // its siblings.
  pub readonly cells: List<Cell>,
}

internal fn Table.new(take layout: Frozen<Layout>, grain: Grain, take cells: List<Cell>) -> Table {
  Table { layout, grain, cells }
}

// The total of the cell that a record with this key falls in. So in a table of districts, a
// province's key finds only that province's unspecified share.
pub fn Table.total(self, key: Key) -> Total {
  wanted = key.coarsened(@grain)
  at = @cells.partition_point(cell => cell.key.word < wanted.word)
  if @cells.get(at) is some(cell) and cell.key == wanted { cell.total() } else { Total {} }
}
