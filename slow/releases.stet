// Checks the releases that take minutes. Build it with `stet build slow/releases.stet`.
import ../test/made_up { cube_of, drawn_records, even_layout, skewed_records }
import ../test/pace { Job }

fn check_top_totals() {
  layout = even_layout([[12, 15, 22], [20, 4, 3, 3]])
  var cube = cube_of(layout, drawn_records([3960, 720], 100_000))
  top_grains = [layout.grain([("0", "1")]), layout.grain([("1", "1")])]
  for has_headline in [false, true] {
    start = Clock.monotonic()
    release = if has_headline {
      cube.release_with_headline(layout.finest(), 3, layout.grain([("0", "3")]))
    } else {
      cube.release(layout.finest(), 3)
    }

    shown = release.lines.count(line => top_grains.has(line.grain) and line.total is not none)
    Console.print(
      "{Clock.monotonic() - start} for district by trade, with {shown} top totals shown"
    )
    if shown != 32 { panic("a top total is hidden") }
  }
}

fn main() {
  records = skewed_records([4000, 20, 20], 1_000_000)
  ungrouped = Job { name: "4,000 districts", trees: [[4000], [20], [20]], records }
  grouped = Job { name: "20 provinces of 200", trees: [[20, 200], [20], [20]], records }
  if not ungrouped.keeps_pace_with(grouped) { panic("it's much slower ungrouped") }
  check_top_totals()
}
