// Checks the releases that take minutes. Build it with `stet build slow/releases.stet`.
import ../test/made_up { drawn_records, even_release, skewed_records }
import ../test/pace { Job }

fn check_top_totals() {
  records = drawn_records([3960, 720], 100_000)
  for has_headline in [false, true] {
    outcome = even_release([[12, 15, 22], [20, 4, 3, 3]], records, has_headline)
    Console.print("district by trade: {outcome}")
    if outcome.top_totals != [12, 20] { panic("a top total is hidden") }
  }
}

fn main() {
  records = skewed_records([4000, 20, 20], 1_000_000)
  ungrouped = Job { name: "4,000 districts", trees: [[4000], [20], [20]], records }
  grouped = Job { name: "20 provinces of 200", trees: [[20, 200], [20], [20]], records }
  if not ungrouped.keeps_pace_with(grouped) { panic("it's much slower ungrouped") }
  check_top_totals()
}
