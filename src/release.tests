import random
import ./classification { Classification }
import ./cube { Cube }
import ./plain { any_amount }
import ./plain_release { Request }
import ./requests {
  any_dense_request, any_request, any_sparse_request, finest_of, grain_of, headline_of,
  with_any_headline, with_large_headline,
}
import ./samples { Shape, Tree, any_grains, chain, flat, layout_of }
import ./tally { Tally }

fn country() -> Layout {
  north = [("North", ""), ("A", "North"), ("B", "North"), ("C", "North"), ("D", "North")]
  others = [("South", ""), ("E", "South"), ("F", "South"), ("Capital", "")]
  Layout([
    Classification("place", ["province", "district"], north[..] + others),
    Classification("industry", ["sector"], [("W", ""), ("X", ""), ("Y", ""), ("Z", "")]),
  ])
}

data TooManyRecords {}

// "A/W 3, B 2" is three records coded to A and W, and two to B. A place of "-" isn't coded.
fn keys_of(records: Str) -> List<Key> {
  layout = country()
  var keys = List<Key>()
  for group in records.split(',') {
    (codes, count) = group.trim().cut(' ')
    (place, sector) = codes.cut('/')
    size = u8.of(count?.to_int() else 0) else fail TooManyRecords {}
    keys.grow_by(size, layout.key([place.trim_prefix("-"), sector else ""]))
  }

  keys
}

fn cube_of(keys: [Key], amount: Int = 10) -> Cube {
  var tally = Tally(country())
  for key in keys { tally.add(key, amount) }
  Cube(tally.finish())
}

fn by_district(records: Str, threshold: Int = 3) -> Release {
  var cube = cube_of(keys_of(records))
  cube.release(country().grain([("place", "district")]), threshold)
}

fn by_both(records: Str) -> Release {
  var cube = cube_of(keys_of(records))
  cube.release(country().finest(), 3)
}

const district_level: [(Str, Str)] = [("place", "district")]
const province_level: [(Str, Str)] = [("place", "province")]
const sector_level: [(Str, Str)] = [("industry", "sector")]

fn with_headline(records: Str, levels: [(Str, Str)], threshold: Int = 3) -> Release {
  var cube = cube_of(keys_of(records))
  cube.release_with_headline(country().finest(), threshold, country().grain(levels))
}

fn Release.name(self, line: Line) -> Text { @labels(line).map(label => "{label}").join("/") }

fn Release.summary(self) -> Text {
  @lines
    .map(line => {
      if line.total is some(total) {
        "{@name(line)} {total.amount}"
      } else {
        "{@name(line)} hidden"
      }
    })
    .join(", ")
}

fn Release.hidden(self) -> Text {
  @lines.filter(line => line.total is none).map(line => @name(line)).join(", ")
}

test "partly coded records and a branch that ends early are each listed once" {
  records = "- 1, North 2, A 3, Capital 4"
  expect by_district(records, 1).summary()
    == "all/all 100, unspecified/all 10, North/all 50, North unspecified/all 20, A/all 30, "
      + "Capital/all 40"
  expect by_district(records, 11).summary()
    == "all/all hidden, unspecified/all hidden, North/all hidden, North unspecified/all hidden, "
      + "A/all hidden, Capital/all hidden"
}

test "with no records, a release has no lines" {
  expect by_district("").lines.is_empty() and by_both("").lines.is_empty()
}

test "a threshold below 1 is refused" {
  threshold = each(0, -1, Int.min_value())
  expect by_district("- 1, North 2, A 3, Capital 4", threshold) fails ThresholdTooLow { threshold }
}

test "a grain that's refused for a table is refused for a release" {
  layout = country()
  var cube = cube_of(keys_of("A/W 1, A/X 5, B/W 6, C/W 8, C/X 9"))
  expect cube.release(Layout([chain("place", 9)]).finest(), 3) fails GrainError.foreign

  var provinces = Cube(cube.table(layout.grain([("place", "province")])))
  expect provinces.release(layout.grain([("place", "district")]), 3) fails GrainError.too_fine
}

test "a line that can't belong to the layout has no labels" {
  release = by_both("A/W 3")
  line = release.lines[0]
  expect release.labels(Line { ..line, key: Key { word: 7 } }) fails ForeignKey { .. }
  expect release.labels(Line { ..line, grain: Grain { mask: 1 } }) fails GrainError.foreign
}

test "a small district is covered by the sibling with the fewest records, unless one is small too" {
  expect by_district("A 1, B 9, C 5").hidden() == "A/all, C/all"
  expect by_district("A 1, B 2, C 5").hidden() == "A/all, B/all"
  expect by_district("A 3, B 9, C 5").hidden() == ""
  expect by_district("A 1, B 9, C 5, North 4").hidden() == "North unspecified/all, A/all"
}

test "a small province is covered by another, and by as few of its parts as can be" {
  expect by_district("A 2, E 4, F 20").summary()
    == "all/all 260, North/all hidden, A/all hidden, South/all hidden, E/all hidden, F/all 200"
  expect by_district("A 2, E 4, F 20, Capital 3").hidden() == "North/all, A/all, Capital/all"
  expect by_district("A 2, E 4, F 20, Capital 99").hidden() == "North/all, A/all, Capital/all"
}

test "a small cell is covered by a rectangle, which leaves the subtotals shown" {
  expect by_both("A/W 1, A/X 5, B/W 6, B/X 7").summary()
    == "all/all 190, all/W 70, all/X 120, North/all 190, North/W 70, North/X 120, "
      + "A/all 60, A/W hidden, A/X hidden, B/all 130, B/W hidden, B/X hidden"
}

test "an empty cell is no cover" {
  release = by_both("A/W 1, A/X 5, B/W 6, C/W 8, C/X 9")
  expect release.lines.size == 14 and not release.summary().contains("B/X")
  expect release.hidden() == "A/W, A/X, C/W, C/X"
}

test "where there's no rectangle, a longer cycle keeps the subtotals shown" {
  expect by_both("A/W 1, A/X 5, B/X 5, B/Y 5, C/Y 5, C/W 5").hidden()
    == "A/W, A/X, B/X, B/Y, C/W, C/Y"
}

test "small cells that form a cycle need no more cover" {
  expect by_both("A/W 1, A/X 1, B/X 1, B/Y 1, C/Y 1, C/W 1, A/Y 5, B/W 5, C/X 5").hidden()
    == "A/W, A/X, B/X, B/Y, C/W, C/Y"
}

test "two hidden cells in every row and column aren't always enough" {
  small = ["A/W", "A/X", "B/W", "B/X", "B/Y", "C/Y", "C/Z", "D/Y", "D/Z"]
  others = ["A/Y", "A/Z", "B/Z", "C/W", "C/X", "D/W", "D/X"]
  release = by_both((small.map(name => "{name} 2") + others.map(name => "{name} 5")).join(", "))
  expect small.all(name => release.hidden().contains(name))
  expect others.count(name => release.hidden().contains(name)) == 1
  expect release.lines.count(line => line.total is none) == 10
}

test "small cells on a diagonal share their cover, and leave every subtotal shown" {
  var parents = Map<Text, Text>()
  for province in 0..10 {
    parents["{province}"] = ""
    for district in 1..=20 { parents["{province}.{district}"] = "{province}" }
  }

  place = layout_of([Tree { name: "place", depth: 2, parents }]).axes[0].tree
  layout = Layout([place, flat("industry", 20), flat("age", 5)])
  var tally = Tally(layout)
  for cell in 0..20_000 {
    (district, sector, band) = (cell / 100 % 20 + 1, cell / 5 % 20 + 1, cell % 5 + 1)
    key = layout.key(["{cell / 2000}.{district}", "{sector}", "{band}"])
    for _ in 0..(if district == sector and band == 1 { 1 } else { 5 }) { tally.add(key, 10) }
  }

  var cube = Cube(tally.finish())
  release = cube.release(layout.finest(), 3)
  finest = cube.table(layout.finest())
  hidden = release.lines.filter(line => line.total is none)
  expect release.lines.size == 26_586 and hidden.all(line => line.grain == layout.finest())
  expect hidden.count(line => finest.total(line.key).records == 1) == 200
  expect hidden.size <= 200 + 1200
}

test "in a huge family, a cell's only cover is found even if it comes last" {
  layout = Layout([flat("place", 600), flat("industry", 3)])
  var tally = Tally(layout)
  tally.add(layout.key(["1", "1"]), 10)
  for district in 4..=600 {
    for _ in 0..3 { tally.add(layout.key(["{district}", "1"]), 10) }
  }

  for codes in [["1", "2"], ["2", "2"], ["2", "3"], ["3", "3"], ["3", "1"]] {
    for _ in 0..9 { tally.add(layout.key(codes), 10) }
  }

  var cube = Cube(tally.finish())
  expect cube.release(layout.finest(), 3).hidden() == "1/1, 1/2, 2/2, 2/3, 3/1, 3/3"
}

test "the same records give the same release, and the cube still gives every figure" {
  layout = country()
  keys = keys_of("A/W 1, A/X 5, B/W 6, C/W 8, C/X 9")
  var cube = cube_of(keys), reversed = cube_of(keys.reversed())
  var built = cube_of(keys), zeros = cube_of(keys, 0)
  _ = built.tables(layout.grains())

  lines = cube.release(layout.finest(), 3).lines
  expect reversed.release(layout.finest(), 3).lines == lines
  expect built.release(layout.finest(), 3).lines == lines
  expect zeros.release(layout.finest(), 3).hidden() == "A/W, A/X, C/W, C/X"
  expect cube.table(layout.finest()).total(keys[0]) == Total { records: 1, amount: 10 }
}

test "a headline of districts keeps their totals shown, and the sectors' are hidden instead" {
  records = "A/W 1, A/X 5, B/W 6"
  expect by_both(records).lines.size == 11
  expect by_both(records).hidden() == "A/all, A/W, B/all, B/W"
  expect with_headline(records, province_level + sector_level).lines == by_both(records).lines
  expect with_headline(records, district_level).summary()
    == "all/all 120, all/W hidden, all/X hidden, North/all 120, North/W hidden, North/X hidden, "
      + "A/all 60, A/W hidden, A/X hidden, B/all 60, B/W 60"
}

test "the headline decides whether a cover is found across the places or across the sectors" {
  records = "A/W 1, A/X 5, E/W 6"
  expect with_headline(records, sector_level).summary()
    == "all/all 120, all/W 70, all/X 50, North/all hidden, North/W hidden, North/X 50, "
      + "A/all hidden, A/W hidden, A/X 50, South/all hidden, South/W hidden, E/all hidden, E/W hidden"
  expect with_headline(records, province_level).hidden()
    == "all/W, all/X, North/W, North/X, A/W, A/X"
}

test "beside a headline, the cover is still the one with the fewest records" {
  expect with_headline("A/W 1, A/X 9, A/Y 5, B/W 6", district_level).hidden()
    == "all/W, all/Y, North/W, North/Y, A/W, A/Y"
}

test "a headline that a rectangle leaves shown changes nothing" {
  records = "A/W 1, A/X 5, B/W 6, B/X 7"
  for levels in [district_level, province_level + sector_level, []] {
    expect with_headline(records, levels).hidden() == "A/W, A/X, B/W, B/X"
    expect with_headline(records, levels).lines == by_both(records).lines
  }
}

test "a branch that ends early and an unspecified share are in the headline, as in its table" {
  expect with_headline("Capital/W 1, Capital/X 5, -/W 3", district_level).summary()
    == "all/all 90, all/W hidden, all/X hidden, unspecified/all 30, unspecified/W 30, "
      + "Capital/all 60, Capital/W hidden, Capital/X hidden"
}

test "a province's unspecified share isn't in a headline of provinces, though it has the same key" {
  expect with_headline("North/W 1, A/W 5", province_level).hidden()
    == "North unspecified/all, North unspecified/W, A/all, A/W"
}

test "a headline may be the whole release, and may have no lines" {
  release = with_headline("A/W 1, A/X 5, B/W 6", district_level + sector_level, 1)
  expect release.lines.size == 11 and release.hidden() == ""
  expect with_headline("", district_level).lines.is_empty()
}

test "a headline that's finer than the release in any classification is refused" {
  layout = country()
  var cube = cube_of(keys_of("A/W 1, A/X 5, B/W 6"))
  for (own, other) in [
    (province_level + sector_level, district_level),
    (district_level, sector_level),
  ] {
    (grain, headline) = (layout.grain(own), layout.grain(other))
    expect cube.release_with_headline(grain, 3, headline) fails HeadlineError.too_fine
    expect cube.release_with_headline(grain, 0, headline) fails ThresholdTooLow { threshold: 0 }
  }
}

test "the threshold is checked first, then the grain, the headline's grain and its lines" {
  layout = country()
  (own, too_fine) = (layout.grain(province_level), layout.finest())
  foreign = Layout([chain("place", 9)]).finest()
  var cube = cube_of(keys_of("A/W 1"))
  var coarse = Cube(cube.table(own))
  expect coarse.release_with_headline(foreign, 0, foreign) fails ThresholdTooLow { threshold: 0 }
  expect coarse.release_with_headline(too_fine, 3, foreign) fails GrainError.too_fine
  expect coarse.release_with_headline(foreign, 3, too_fine) fails GrainError.foreign
  expect coarse.release_with_headline(own, 3, foreign) fails HeadlineError.foreign
  expect coarse.release_with_headline(own, 3, too_fine) fails HeadlineError.too_fine
  expect coarse.release_with_headline(own, 3, own) fails SmallHeadline { .. }
}

fn refusal(grain: Grain, headline: Grain) -> Text {
  var whole = cube_of(keys_of("A/W 3"))
  var cube = Cube(whole.table(country().grain(district_level)))
  _ = cube.release_with_headline(grain, 3, headline) catch e { return "{e}" }
  "accepted"
}

test "a refusal's words say whether the grain or the headline is wrong, and how" {
  layout = country()
  (districts, sectors) = (layout.grain(district_level), layout.grain(sector_level))
  foreign = Layout([chain("place", 9)]).finest()
  expect refusal(districts, sectors)
    == "the headline is too fine, as it has a level that the release doesn't"
  expect refusal(districts, foreign)
    == "the headline can't belong to this layout, so it was made by another layout"
  expect refusal(layout.finest(), each(sectors, foreign))
    == "the grain has a level that has already been totalled over"
}

test "a headline with a small line is refused, with the key of its first small cell" {
  layout = country()
  records = "A/W 1, A/X 2, B/W 2, C/X 1"
  expect with_headline(records, district_level) fails SmallHeadline { key: layout.key(["B", ""]) }
  expect with_headline(records, province_level).summary().contains("North/all 60")
  expect with_headline("A/W 5, North/W 2", district_level) fails SmallHeadline {
    key: layout.key(["North", ""]),
  }

  expect with_headline("A/W 2", []) fails SmallHeadline { key: Key.blank() }
}

// A caller that lists its failures wouldn't compile if `release` could fail in another way.
fn as_written_before(edit cube: Cube, grain: Grain) -> Release fails GrainError | ThresholdTooLow {
  cube.release(grain, 3)
}

test "a release with no headline has no new failure, and may hide the grand total" {
  var cube = cube_of(keys_of("A/W 2"))
  expect as_written_before(edit cube, country().grain([])).summary() == "all/all hidden"
}

test "the same records and headline give the same release, whatever their order or amounts" {
  layout = country()
  (grain, headline) = (layout.finest(), layout.grain(district_level))
  keys = keys_of("A/W 1, A/X 9, A/Y 5, B/W 6")
  var cube = cube_of(keys), reversed = cube_of(keys.reversed())
  var built = cube_of(keys), zeros = cube_of(keys, 0)
  _ = built.tables(layout.grains())

  lines = cube.release_with_headline(grain, 3, headline).lines
  expect reversed.release_with_headline(grain, 3, headline).lines == lines
  expect built.release_with_headline(grain, 3, headline).lines == lines
  expect zeros.release_with_headline(grain, 3, headline).hidden()
    == "all/W, all/Y, North/W, North/Y, A/W, A/Y"
}

fn Request.release(self, threshold: Int) -> Release {
  var cube = Cube(finest_of(self))
  @release_from(edit cube, threshold)
}

fn Request.release_from(self, edit cube: Cube, threshold: Int) -> Release {
  headline = headline_of(self) else return cube.release(grain_of(self), threshold)
  cube.release_with_headline(grain_of(self), threshold, headline)
}

fn check_release(request: Request, threshold: Int) {
  (release, expected) = (request.release(threshold), request.lines())
  expect release.lines.map(line => release.name(line))
    == expected.map(line => line.labels.join("/"))
  is_shown = release.lines.map(line => line.total is not none)
  expect request.exposed(is_shown, threshold) == []
  expect request.needlessly_hidden(is_shown, threshold) == []

  shown = release.lines.filter_map(line => (release.name(line), try line.total))
  for line in request.headline_lines() { expect shown.has((line.labels.join("/"), line.total)) }

  has_small = expected.any(line => line.total.records < threshold)
  for at, line in release.lines {
    if line.total is some(total) {
      expect total == expected[at].total and total.records >= threshold
    } else {
      expect has_small and (at > 0 or request.records.size < threshold)
    }
  }
}

test "a release has every line, its figures are true, and none gives a small one away" (seed: u32) {
  set_time_limit(120s)
  var rng = random.new(seed)
  check_release(any_request(edit rng, each(Shape.all)), rng.between(1, 6))
}

test "a headline is refused only if showing it would give a small line away" (seed: u32) {
  set_time_limit(120s)
  var rng = random.new(seed)
  drawn = any_request(edit rng, each(Shape.all))
  request = with_any_headline(edit rng, drawn)
  (threshold, headline) = (rng.between(1, 6), request.headline_lines())
  if request.exposed(request.lines().map(line => headline.has(line)), threshold).is_empty() {
    check_release(request, threshold)
  } else {
    expect request.release(threshold) fails SmallHeadline { .. }
  }
}

test "a release shows its headline, and still gives no small line away" (seed: u32) {
  set_time_limit(120s)
  var rng = random.new(seed)
  (request, threshold) = (any_request(edit rng, each(Shape.all)), rng.between(2, 4))
  check_release(with_large_headline(edit rng, request, threshold), threshold)
}

test "in a small, dense table, no subtotal is hidden if hiding cells is enough" (seed: u32) {
  set_time_limit(120s)
  var rng = random.new(seed)
  var request = any_dense_request(edit rng)
  threshold = rng.between(2, 3)
  if each(false, true) { request = with_large_headline(edit rng, request, threshold) }
  check_release(request, threshold)

  lines = request.release(threshold).lines
  grain = grain_of(request)
  is_subtotal = lines.map(line => line.grain != grain)
  if request.exposed(is_subtotal, threshold).is_empty() {
    for at, line in lines { expect line.total is not none or not is_subtotal[at] }
  }
}

test "in a sparse table, a top total is only hidden if it would give a small line away" (
  seed: u32,
) {
  set_time_limit(120s)
  var rng = random.new(seed)
  var request = any_sparse_request(edit rng)
  threshold = rng.between(2, 5)
  if each(false, true) { request = with_large_headline(edit rng, request, threshold) }
  check_release(request, threshold)
}

test "a release ignores the records' order and the tables built, and its choice their amounts" (
  seed: u32,
) {
  set_time_limit(120s)
  var rng = random.new(seed)
  shape = each(Shape.all)
  var request = any_request(edit rng, shape)
  if each(false, true) { request = with_large_headline(edit rng, request, 3) }
  first = request.release(3)

  rng.shuffle(edit request.records)
  var cube = Cube(finest_of(request))
  _ = cube.tables(any_grains(edit rng, first.layout, shape))
  expect request.release_from(edit cube, 3).lines == first.lines

  for edit record in request.records { record.1 = any_amount(edit rng) }
  expect request.release(3).hidden() == first.hidden()
}

test "a category that's coded like a total or an unspecified share prints between quotes" {
  layout =
    Layout([Classification("sex", ["sex"], [("female", ""), ("unspecified", ""), ("all", "")])])
  var tally = Tally(layout)
  for (code, records) in [("female", 6), ("unspecified", 4), ("all", 5), ("", 3)] {
    for _ in 0..records { tally.add(layout.key([code]), 10) }
  }

  var cube = Cube(tally.finish())
  expect cube.release(layout.finest(), 3).summary()
    == `all 180, unspecified 30, female 60, "unspecified" 40, "all" 50`

  sexes = cube.table(layout.finest())
  expect sexes.cells.map(cell => "{sexes.labels(cell.key)}")
    == ["[unspecified]", "[female]", `["unspecified"]`, `["all"]`]
  expect sexes.labels(layout.key(["all"])) == [:category("all")]
  expect layout.codes(layout.key(["unspecified"])) == ["unspecified"]
}
