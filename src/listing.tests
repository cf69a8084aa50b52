import random
import ./requests { any_request, source_of }
import ./samples { Shape, small_table }
import ./tables { labels_at }

fn labelled(source: Table) -> List<(List<Text>, Total)> {
  listing(source).map(entry => {
    (labels_at(source.layout, entry.grain, entry.key).map(label => "{label}"), entry.total)
  })
}

test "a branch that ends early, or an unspecified share, is listed once" {
  finest = small_table([("", "", 1), ("N", "", 2), ("N1", "", 4), ("Capital", "", 8)])
  lines = labelled(finest.coarsened(finest.layout.grain([("place", "district")])))
  expect lines.map(((labels, total)) => "{labels[0]} {total.amount}").join(", ")
    == "all 15, unspecified 1, N 6, N unspecified 2, N1 4, Capital 8"
}

test "a listing has the plain version's labels, order and totals" (seed: u32) {
  var rng = random.new(seed)
  request = any_request(edit rng, each(Shape.all))
  expect labelled(source_of(request)) == request.lines().map(line => (line.labels, line.total))
}
