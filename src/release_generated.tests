// Compares generated releases with the plain version, and has the plain reader attack them.
import random
import /test/releasing { release_of }
import ./cube { Cube }
import ./plain { any_amount }
import ./plain_release { Request }
import ./release { Release, SmallHeadline }
import ./release_text { hidden_names, line_name }
import ./requests {
  any_dense_request, any_request, any_sparse_request, finest_of, grain_of, headline_of,
  with_any_headline, with_large_headline,
}
import ./samples { Shape, any_grains }

fn released(request: Request, threshold: Int) -> Release {
  var cube = Cube(finest_of(request))
  release_of(edit cube, grain_of(request), threshold, headline_of(request))
}

fn check_release(request: Request, threshold: Int) {
  (release, expected) = (released(request, threshold), request.lines())
  expect release.lines.map(line => line_name(release, line))
    == expected.map(line => line.labels.join("/"))
  is_shown = release.lines.map(line => line.total is not none)
  expect request.exposed(is_shown, threshold) == []
  expect request.needlessly_hidden(is_shown, threshold) == []

  shown = release.lines.filter_map(line => (line_name(release, line), try line.total))
  for line in request.headline_lines() { expect shown.has((line.labels.join("/"), line.total)) }

  has_small = expected.any(line => line.total.records < threshold)
  for at, line in release.lines {
    if line.total is some(total) {
      expect total == expected[at].total and total.records >= threshold
    } else {
      expect has_small and (at > 0 or request.records.size < threshold)
    }
  }
}

test "a release has every line, its figures are true, and none gives a small one away" (seed: u32) {
  set_time_limit(120s)
  var rng = random.new(seed)
  check_release(any_request(edit rng, each(Shape.all)), rng.between(1, 6))
}

test "a headline is refused only if showing it would give a small line away" (seed: u32) {
  set_time_limit(120s)
  var rng = random.new(seed)
  drawn = any_request(edit rng, each(Shape.all))
  request = with_any_headline(edit rng, drawn)
  (threshold, headline) = (rng.between(1, 6), request.headline_lines())
  if request.exposed(request.lines().map(line => headline.has(line)), threshold).is_empty() {
    check_release(request, threshold)
  } else {
    expect released(request, threshold) fails SmallHeadline { .. }
  }
}

test "a release shows its headline, and still gives no small line away" (seed: u32) {
  set_time_limit(120s)
  var rng = random.new(seed)
  (request, threshold) = (any_request(edit rng, each(Shape.all)), rng.between(2, 4))
  check_release(with_large_headline(edit rng, request, threshold), threshold)
}

test "in a small, dense table, no subtotal is hidden if hiding cells is enough" (seed: u32) {
  set_time_limit(120s)
  var rng = random.new(seed)
  var request = any_dense_request(edit rng)
  threshold = rng.between(2, 3)
  if each(false, true) { request = with_large_headline(edit rng, request, threshold) }
  check_release(request, threshold)

  lines = released(request, threshold).lines
  grain = grain_of(request)
  is_subtotal = lines.map(line => line.grain != grain)
  if request.exposed(is_subtotal, threshold).is_empty() {
    for at, line in lines { expect line.total is not none or not is_subtotal[at] }
  }
}

test "in a sparse table, a top total is only hidden if it would give a small line away" (
  seed: u32,
) {
  set_time_limit(120s)
  var rng = random.new(seed)
  var request = any_sparse_request(edit rng)
  threshold = rng.between(2, 5)
  if each(false, true) { request = with_large_headline(edit rng, request, threshold) }
  check_release(request, threshold)
}

test "a release ignores the records' order and the tables built, and its choice their amounts" (
  seed: u32,
) {
  set_time_limit(120s)
  var rng = random.new(seed)
  shape = each(Shape.all)
  var request = any_request(edit rng, shape)
  if each(false, true) { request = with_large_headline(edit rng, request, 3) }
  first = released(request, 3)

  rng.shuffle(edit request.records)
  var cube = Cube(finest_of(request))
  _ = cube.tables(any_grains(edit rng, first.layout, shape))
  expect release_of(edit cube, grain_of(request), 3, headline_of(request)).lines == first.lines

  for edit record in request.records { record.1 = any_amount(edit rng) }
  expect hidden_names(released(request, 3)) == hidden_names(first)
}
