// Checks that a release takes about as long however its classifications are arranged.
import ./made_up { records_by_sex }
import ./pace { Job }

fn main() {
  by_area = Job { name: "area by sex", trees: [[25_000], [2]], records: records_by_sex(25_000) }
  if not by_area.reordered([1, 0]).keeps_pace_with(by_area) { panic("one order is much slower") }
}
