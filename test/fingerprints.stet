// Checks tables that are too large to compare with the plain version.
import nested { Cell, Grain, Key, Table }

// A sum that changes if any record or amount moves to another cell.
pub fn fingerprint(key: Key, records: Int, amount: i128) -> u64 {
  mixed = (key.bits() +% 1) *% 0x9e37_79b9_7f4a_7c15
  ((mixed ^ (mixed >> 29)) | 1) *% (u64.wrap(amount) +% u64(records) *% 0xbf58_476d_1ce4_e5b9)
}

pub fn fingerprint_at(cells: [Cell], grain: Grain) -> u64 {
  var sum: u64 = 0
  for cell in cells {
    sum = sum +% fingerprint(cell.key.coarsened(grain), cell.records, cell.amount)
  }

  sum
}

pub fn is_right(built: Table, finest: Table) -> Bool {
  cells = built.cells[..]
  for at, cell in cells {
    if cell.records <= 0 or cell.key.coarsened(built.grain) != cell.key { return false }
    if at > 0 and cells[at - 1].key.bits() >= cell.key.bits() { return false }
  }

  fingerprint_at(cells, built.grain) == fingerprint_at(finest.cells, built.grain)
}
