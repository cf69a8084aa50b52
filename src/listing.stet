// Lists a table's cells together with all their subtotals.
import ./cells { Total }
import ./cube { Cube }
import ./figures { is_total_of, lookup_is_total }
import ./keys { Grain, Key }
import ./layout { Axis, Layout }
import ./tables { Table }

// A cell, and the coarsest grain that gives it its labels. A subtotal has the same key as its
// unspecified share, so it takes the grain to tell them apart.
internal data Entry { grain: Grain, key: Key, total: Total }

// It has records, and its total is that of the source's cells which fall under its key.
internal spec fn Entry.is_read_from(self, source: Table) -> Bool {
  source.layout.has_grain(@grain)
    and source.grain.covers(@grain)
    and @total.records > 0
    and is_total_of(@total, source.cells, @grain.mask, @key.word)
}

// An entry without its amount.
internal data Count { grain: Grain, key: Key, records: Int }

internal fn Entry.count(self) -> Count {
  Count { grain: @grain, key: @key, records: @total.records }
}

// Each cell of this table and of every coarser one, once, in the order of the trees.
internal fn listing(source: Table) -> List<Entry> {
  claim every entry in result { entry.is_read_from(source) }

  layout = source.layout
  var cube = Cube(source), entries = List<Entry>()
  built = cube.tables(layout.grains_up_to(source.grain)) catch _ {
    panic("a table covers the grains up to its own")
  }

  for each in built {
    invariant every entry in entries { entry.is_read_from(source) }

    for cell in each.cells {
      if layout.axes.any(axis => repeats_label(axis, each.grain, cell.key)) { continue }
      proof lookup_is_total(cell.total(), each.cells, source.cells, each.grain, cell.key)
      entries.push(Entry { grain: each.grain, key: cell.key, total: cell.total() })
    }
  }

  entries.sort_with((a, b) => comes_before(layout, a, b))
  entries
}

// How many of the classification's levels a grain keeps.
internal fn depth_of(axis: Axis, grain: Grain) -> Size {
  claim result < axis.depth_masks.size

  axis.depth_masks.find(grain.mask & axis.span) else panic("the layout has the grain")
}

// The grain that keeps one level fewer of this classification, if it keeps any.
internal fn one_coarser(axis: Axis, grain: Grain) -> Grain? {
  above = try axis.depth_masks.get(depth_of(axis, grain) - 1)
  Grain { mask: (grain.mask & ~axis.span) | above }
}

// Whether the key has the same label a level up, as its branch has ended or it's unspecified there.
fn repeats_label(axis: Axis, grain: Grain, key: Key) -> Bool {
  node = axis.node_of(key)
  depth_of(axis, grain) > node.depth + Int(node.child_count > 0)
}

fn comes_before(layout: Layout, a: Entry, b: Entry) -> Bool {
  for axis in layout.axes {
    left = (a.key.word & axis.span, a.grain.mask & axis.span)
    right = (b.key.word & axis.span, b.grain.mask & axis.span)
    if left != right { return left < right }
  }

  false
}
