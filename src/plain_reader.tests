// A reader who is told the sums of some unknown amounts, and works out what else follows from them,
// in the slow and obvious way. The unknowns are numbered from 0.

// The arithmetic is done modulo this prime, so that fractions need no special care.
const prime = 2_147_483_647

// Each row has a multiple of each unknown, and its first unknown is in no later row.
pub type Reader { unknown_count: Size, rows: List<List<Int>> = [] }

pub fn Reader.new(unknown_count: Size) -> Reader { Reader { unknown_count } }

// Tells the reader the sum of these unknowns.
pub fn Reader.learn(edit self, unknowns: [Int]) {
  rest = @remainder(unknowns)
  if rest.any(value => value != 0) { @rows.push(rest) }
}

// Whether the sum of these unknowns follows from the sums that the reader has been told.
pub fn Reader.can_work_out(self, unknowns: [Int]) -> Bool {
  @remainder(unknowns).all(value => value == 0)
}

// What's left of a multiple of the sum, once each row's first unknown has been eliminated.
fn Reader.remainder(self, unknowns: [Int]) -> List<Int> {
  var rest = List.filled(@unknown_count, 0)
  for unknown in unknowns { rest[unknown] = 1 }
  for row in @rows {
    first = row.find_where(value => value != 0) else panic("no row is all zeros")
    factor = rest[first]
    if factor == 0 { continue }
    for at, value in row {
      rest[at] = (rest[at] * row[first] - value * factor).floor_mod(prime)
    }
  }

  rest
}
