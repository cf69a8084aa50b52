// The arithmetic that the two solvers share. Both take multiples of rows from each other, in whole
// numbers, and both give up with `TooHard` if they run out of steps or a multiple gets too large.
//
// Their rows differ, because their work does. An elimination runs for each small line and reaches
// few sums, so its rows are short lists of 16-bit weights, which are quick to go through whole. The
// equations are solved once, for any number of totals, so their rows are maps of the 32-bit weights
// that aren't 0, and they count each weight that they touch as a step. They also cancel common
// factors at different points, which decides when each gives up, and so what a release hides.

internal data TooHard {}

internal inline fn to_i16(number: Int) -> i16 fails TooHard { i16.of(number) else fail TooHard {} }

internal inline fn to_i32(number: Int) -> i32 fails TooHard { i32.of(number) else fail TooHard {} }

// Divides by a weight, a pivot's count in its row, or a factor of one of those.
internal inline fn quotient(number: Int, factor: Int) -> Int {
  number.checked_div(factor) else panic("no weight is 0, and a pivot counts in its row")
}

// A row has `needed` times a change of `scale` to balance, and its pivot counts `own` times.
// Returns the least multiple of that change, give or take its sign, that the pivot can balance with
// a whole one.
internal fn balanceable(scale: i32, needed: i32, own: i32) -> Int {
  quotient(Int(scale) * own, Int(own).gcd(Int(needed) * scale))
}
