// Releases the census by province, trade and age band, which takes minutes, and has to show every
// top total that isn't small. Build it with `stet build slow/census_by_trade.stet`.
import nested { Cube, Layout }
import ../test/census_data { census_samples, full_count, tally_by_district, top_grains }
import ../test/releasing { checked_release }

fn main() {
  samples = census_samples()
  layout = Layout(samples.map(each => each.tree))
  var tallying = 0s
  var cube = Cube(tally_by_district(layout, samples, full_count, edit tallying))
  grain = layout.grain([("place", "province"), ("industry", "trade"), ("age", "band")])
  outcome = checked_release(edit cube, grain, none, top_grains(layout))
  Console.print("{outcome}")
  if outcome.lost_top_totals > 0 { panic("a top total is hidden") }
}
