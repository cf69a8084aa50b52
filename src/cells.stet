// The rows of a table. A list of cells is always in the order of its keys, with no key twice.
import ./keys { Key }

// Amounts are added up in 128 bits, which 2^63 records can't overflow in any order of adding.
pub data Total { records: Int = 0, amount: i128 = 0 }

pub fn Total.plus(self, other: Total) -> Total {
  Total { records: @records + other.records, amount: @amount + other.amount }
}

// The fields are side by side, and not in a Total, so that a cell takes 32 bytes with no padding.
pub data Cell { key: Key, records: Int, amount: i128 }

pub fn Cell.total(self) -> Total { Total { records: @records, amount: @amount } }

internal fn Cell.empty() -> Cell { Cell { key: Key.blank(), records: 0, amount: 0 } }

internal fn Cell.add(edit self, other: Cell) {
  @records += other.records
  @amount += other.amount
}

// One record, which takes half the memory of a cell while it waits to be added up.
internal data Record { key: Key, amount: Int }

// What can be added up into cells.
internal trait Summand { cell(self) -> Cell }

pub Cell is Summand {
  fn cell(self) -> Cell { self }
}

pub Record is Summand {
  fn cell(self) -> Cell { Cell { key: @key, records: 1, amount: @amount } }
}
