// What it means for a list of cells to be the totals of some items. Every way of adding up is
// proved against this one model, which is never compiled.
import ./cells { Cell, Summand, Total }
import ./keys { Grain, Key }

// One number that could be published: the count of records, or the amount, of all the items whose
// keys give this word under this mask.
pub spec data Figure { mask: u64, word: u64, is_amount: Bool = false }

pub spec fn Figure.share(self, cell: Cell) -> Int {
  if cell.key.word & @mask != @word { return 0 }
  if @is_amount { cell.amount } else { cell.records }
}

pub spec fn Figure.over<T: Summand + Plain>(self, items: [T]) -> Int {
  items.sum(item => @share(item.cell()))
}

// The same figures can be read from both lists, at this grain and at every coarser one.
pub spec fn agree<A: Summand + Plain, B: Summand + Plain>(a: [A], b: [B], grain: Grain) -> Bool {
  every figure: Figure {
    if figure.mask & ~grain.mask == 0 { figure.over(a) == figure.over(b) }
  }
}

pub spec fn is_ascending(cells: [Cell]) -> Bool {
  every j in 0..cells.size {
    every i in 0..j { cells[i].key.word < cells[j].key.word }
  }
}

pub spec fn have_records<T: Summand + Plain>(items: [T]) -> Bool {
  every item in items { item.cell().records > 0 }
}

pub spec fn is_table(cells: [Cell], grain: Grain) -> Bool {
  is_ascending(cells)
    and have_records(cells)
    and every cell in cells { cell.key.word & grain.mask == cell.key.word }
}

// There's a cell for each key that the items have at this grain, in order, with those items' total.
pub spec fn is_table_of<T: Summand + Plain>(cells: [Cell], items: [T], grain: Grain) -> Bool {
  is_table(cells, grain) and agree(cells, items, grain)
}

// It's the total of the items whose keys give this word under this mask.
pub spec fn is_total_of<T: Summand + Plain>(
  total: Total,
  items: [T],
  mask: u64,
  word: u64,
) -> Bool {
  total.records == Figure { mask, word }.over(items)
    and total.amount == Figure { mask, word, is_amount: true }.over(items)
}

// It's the total of the cell that has this key, or nothing if none has it.
pub spec fn is_total_in(total: Total, cells: [Cell], key: Key) -> Bool {
  (every cell in cells { cell.key != key or total == cell.total() })
    and (total == Total {} or any cell in cells { cell.key == key })
}

// The lists differ in nothing but their amounts.
pub spec fn have_same_records(a: [Cell], b: [Cell]) -> Bool {
  a.size == b.size
    and every at, cell in a { cell.key == b[at].key and cell.records == b[at].records }
}

// A figure is 0 unless an item has its key.
internal proof fn figure_needs_item<T: Summand + Plain>(figure: Figure, items: [T]) {
  claim figure.over(items) == 0
    or any item in items { item.cell().key.word & figure.mask == figure.word }
}

// An item is counted under its own key.
internal proof fn item_is_counted<T: Summand + Plain>(items: [T], at: Int, mask: u64) {
  require have_records(items), 0 <= at < items.size

  claim Figure { mask, word: items[at].cell().key.word & mask }.over(items) > 0
}

// At a table's own grain, a figure comes from just one cell.
internal proof fn figure_is_cell(cells: [Cell], grain: Grain, at: Int, figure: Figure) {
  require is_table(cells, grain), 0 <= at < cells.size
  require figure.mask == grain.mask, figure.word == cells[at].key.word

  claim figure.over(cells) == figure.share(cells[at])

  figure_needs_item(figure, cells[..at])
  figure_needs_item(figure, cells[at + 1..])
}

// So looking a key up in a table gives the total of the items that the table was made from.
internal proof fn lookup_is_total<T: Summand + Plain>(
  total: Total,
  cells: [Cell],
  items: [T],
  grain: Grain,
  key: Key,
) {
  require is_table_of(cells, items, grain), is_total_in(total, cells, key)

  claim is_total_of(total, items, grain.mask, key.word)

  count = Figure { mask: grain.mask, word: key.word }
  amount = Figure { ..count, is_amount: true }
  if cells.find_where(cell => cell.key == key) is some(at) {
    figure_is_cell(cells, grain, at, count)
    figure_is_cell(cells, grain, at, amount)
  } else {
    figure_needs_item(count, cells)
  }
}

// Lists that agree have the same keys.
internal proof fn key_is_shared<A: Summand + Plain, B: Summand + Plain>(
  a: [A],
  b: [B],
  grain: Grain,
  at: Int,
) {
  require agree(a, b, grain), have_records(a), 0 <= at < a.size

  claim any item in b {
    item.cell().key.word & grain.mask == a[at].cell().key.word & grain.mask
  }

  item_is_counted(a, at, grain.mask)
  figure_needs_item(Figure { mask: grain.mask, word: a[at].cell().key.word & grain.mask }, b)
}

// Tables can be put end to end, if all of the first one's items come before the second one's.
internal proof fn tables_join<T: Summand + Plain>(
  low: [Cell],
  low_items: [T],
  high: [Cell],
  high_items: [T],
  grain: Grain,
) {
  require is_table_of(low, low_items, grain), is_table_of(high, high_items, grain)
  require every a in low_items {
    every b in high_items {
      a.cell().key.word & grain.mask < b.cell().key.word & grain.mask
    }
  }

  claim is_table_of(low + high, low_items + high_items, grain)

  if low.size > 0 and high.size > 0 {
    key_is_shared(low, low_items, grain, low.size - 1)
    key_is_shared(high, high_items, grain, 0)
  }
}

// The cells are still in order once they're masked, though some may then have the same key.
internal spec fn is_in_order(cells: [Cell], grain: Grain) -> Bool {
  every j in 0..cells.size {
    every i in 0..j {
      cells[i].key.word & grain.mask <= cells[j].key.word & grain.mask
    }
  }
}

// Once they're masked, the cells before this position all come before the others.
internal spec fn is_boundary(cells: [Cell], at: Int, grain: Grain) -> Bool {
  0 <= at <= cells.size and every i in 0..at {
    every j in at..cells.size {
      cells[i].key.word & grain.mask < cells[j].key.word & grain.mask
    }
  }
}

// So a table can be built a run of cells at a time.
internal proof fn table_grows(
  before: [Cell],
  after: [Cell],
  cells: [Cell],
  start: Int,
  end: Int,
  grain: Grain,
) {
  require is_boundary(cells, start, grain), start <= end <= cells.size, before.is_prefix_of(after)
  require is_table_of(before, cells[..start], grain)
  require is_table_of(after[before.size..], cells[start..end], grain)

  claim is_table_of(after, cells[..end], grain)

  tables_join(before, cells[..start], after[before.size..], cells[start..end], grain)
}

// The last of the cells has either been added to the table's last, or started a new one.
internal proof fn last_cell_grows(before: [Cell], after: [Cell], cells: [Cell], grain: Grain) {
  spec cell = cells[cells.size - 1]
  spec sum = after[after.size - 1]
  spec last = before[before.size - 1]

  require cells.size > 0, after.size > 0, cell.records > 0, sum.key == cell.key.coarsened(grain)
  require is_table_of(before, cells[..cells.size - 1], grain)
  require if after.size == before.size {
    after == before.with_item_at(before.size - 1, sum)
      and sum.key == last.key
      and sum.records == last.records + cell.records
      and sum.amount == last.amount + cell.amount
  } else {
    after == before + [sum]
      and sum.total() == cell.total()
      and (before.size == 0 or last.key.word < sum.key.word)
  }

  claim is_table_of(after, cells, grain)
}

// Some items have only one table at each grain.
internal proof fn table_is_unique(a: [Cell], b: [Cell], grain: Grain) {
  require is_table(a, grain), is_table(b, grain), agree(a, b, grain)

  claim a == b

  prove every i in 0..a.size { b.has(a[i]) } by { cell_is_shared(a, b, grain, i) }
  prove every i in 0..b.size { a.has(b[i]) }
}

proof fn cell_is_shared(a: [Cell], b: [Cell], grain: Grain, at: Int) {
  require is_table(a, grain), is_table(b, grain), agree(a, b, grain), 0 <= at < a.size

  claim b.has(a[at])

  key_is_shared(a, b, grain, at)
  count = Figure { mask: grain.mask, word: a[at].key.word }
  amount = Figure { ..count, is_amount: true }
  if b.find_where(cell => cell.key.word == a[at].key.word) is some(other) {
    figure_is_cell(a, grain, at, count)
    figure_is_cell(a, grain, at, amount)
    figure_is_cell(b, grain, other, count)
    figure_is_cell(b, grain, other, amount)
  }
}
