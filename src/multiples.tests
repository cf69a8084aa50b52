test "a change is scaled by the least that lets a pivot balance it in whole numbers" {
  (scale, needed, own) = (each(1, 2, 6), each(1, -3, 4), each(1, -2, 4, 9))
  least = List.filled_by(9, at => scale * (at + 1)).first_where(each => needed * each % own == 0)
  expect balanceable(i32(scale), i32(needed), i32(own)).abs() == least
}
