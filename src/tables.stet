// The totals at one grain.
import ./cells { Cell, Total }
import ./dense_rollup { rolled_up_densely }
import ./keys { Grain, Key }
import ./layout { ForeignKey, Layout }
import ./rollup { rolled_up }

pub type Table {
  pub readonly layout: Frozen<Layout>,
  pub readonly grain: Grain,
  // Only the cells that have records, in the order of their keys. An unspecified share comes before
  // its siblings.
  pub readonly cells: List<Cell>,
}

pub type GrainError = too_fine | no_finer_level | foreign

GrainError is Shown {
  fn text(self) -> Text {
    match self {
      :too_fine => "the grain has a level that has already been totalled over"
      :no_finer_level => "the grain is already at the classification's last level"
      :foreign => "the grain was made by another layout"
    }
  }
}

// What a cell stands for in one classification.
pub type Label =
  // The table totals over this classification.
  | all
  // A category at the table's level, or one whose branch ends above it.
  | category(Str)
  // The records that were coded to this category but to none of its children. The code is "" for
  // those that weren't coded at all.
  | unspecified(Str)

Label is Shown {
  fn text(self) -> Text {
    match self {
      :all => "all"
      :category(code) => code
      :unspecified(code) => if code.is_empty() { "unspecified" } else { "{code} unspecified" }
    }
  }
}

internal fn Table.new(take layout: Frozen<Layout>, grain: Grain, take cells: List<Cell>) -> Table {
  Table { layout, grain, cells }
}

// The total of the cell that a record with this key falls in. So in a table of districts, a
// province's key finds only that province's unspecified share.
pub fn Table.total(self, key: Key) -> Total {
  wanted = key.coarsened(@grain)
  at = @cells.partition_point(cell => cell.key.word < wanted.word)
  if @cells.get(at) is some(cell) and cell.key == wanted { cell.total() } else { Total {} }
}

// Names the cell that a key falls in, with a label for each classification.
pub fn Table.labels(self, key: Key) -> List<Label> fails ForeignKey {
  if not @layout.has(key) { fail ForeignKey { key } }
  var labels = List<Label>()
  labels.reserve_exact(@layout.axes.size)
  for axis in @layout.axes {
    node = axis.node_of(key.coarsened(@grain))
    labels.push(
      if axis.divides(node, @grain) {
        :unspecified(node.code)
      } else if node.depth == 0 {
        :all
      } else {
        :category(node.code)
      }
    )
  }

  labels
}

// Adds this table up into a coarser one.
pub fn Table.coarsened(self, grain: Grain) -> Table fails GrainError {
  if not @layout.has_grain(grain) { fail :foreign }
  if not @grain.covers(grain) { fail :too_fine }
  cells = rolled_up_densely(@layout, @cells, @grain, grain) else rolled_up(@cells, grain)
  Table { layout: @layout, grain, cells }
}
