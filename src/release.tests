// A release's lines and their labels. protection.tests has which of them are hidden.
import /test/releasing { release_of }
import ./classification { Classification }
import ./country {
  by_both, by_district, country, country_cube, district_level, keys_of, province_level,
  sector_level, with_headline,
}
import ./cube { Cube }
import ./release_text { hidden_names, summary }
import ./tally { Tally }

// Has so many records with each list of codes, and every amount is 10.
fn cube_with(layout: Layout, groups: [(List<Str>, Int)]) -> Cube {
  var tally = Tally(layout)
  for (codes, records) in groups {
    for _ in 0..records { tally.add(layout.key(codes), 10) }
  }

  Cube(tally.finish())
}

fn places(levels: [Str], rows: [(Str, Str)]) -> Layout {
  Layout([Classification("place", levels, rows)])
}

test "partly coded records and a branch that ends early are each listed once" {
  records = "- 1, North 2, A 3, Capital 4"
  expect summary(by_district(records, 1))
    == "all/all 100, unspecified/all 10, North/all 50, North unspecified/all 20, A/all 30, "
      + "Capital/all 40"
  expect summary(by_district(records, 11))
    == "all/all hidden, unspecified/all hidden, North/all hidden, North unspecified/all hidden, "
      + "A/all hidden, Capital/all hidden"
}

test "the records with no place are a line like any other, and can cover a small one" {
  layout = places(["district"], [("A", ""), ("B", "")])
  var cube = cube_with(layout, [(["A"], 2), (["B"], 5), ([""], 4)])
  expect summary(cube.release(layout.finest(), 3)) == "all 110, unspecified hidden, A hidden, B 50"
}

test "a level with no categories adds no lines, and a headline may keep it" {
  layout = Layout([
    Classification("place", ["province", "district"], [("A", ""), ("B", ""), ("C", "")]),
    Classification("age", ["band"], []),
  ])

  var cube = cube_with(layout, [(["A", ""], 1), (["B", ""], 9), (["C", ""], 5)])
  expect summary(cube.release(layout.finest(), 3))
    == "all/all 150, A/all hidden, B/all 90, C/all hidden"

  cube = cube_with(layout, [(["A", ""], 3), (["B", ""], 9), (["C", ""], 5)])
  headline = layout.grain([("place", "district"), ("age", "band")])
  expect summary(cube.release_with_headline(layout.grain(province_level), 3, headline))
    == "all/all 170, A/all 30, B/all 90, C/all 50"
}

test "with no classifications, a release has one line, with no labels" {
  layout = Layout([])
  grain = layout.finest()
  var cube = cube_with(layout, [([], 3)])
  release = release_of(edit cube, grain, 3, each(none, some(grain)))
  expect release.lines.map(line => line.total) == [some(Total { records: 3, amount: 30 })]
  expect release.labels(release.lines[0]).is_empty()

  expect cube.release(grain, 4).lines.map(line => line.total) == [none]
  expect (summary(cube.release_with_headline(grain, 4, grain)) catch e { "{e}" })
    == "the headline has a line with too few records to be shown"
  expect (summary(cube.release(grain, 0)) catch e { "{e}" })
    == "a threshold has to be at least 1, and not 0"
}

test "with no records, a release has no lines" {
  expect by_district("").lines.is_empty() and by_both("").lines.is_empty()
}

test "a headline may be the whole release, and may have no lines" {
  release = with_headline("A/W 1, A/X 5, B/W 6", district_level + sector_level, 1)
  expect release.lines.size == 11 and hidden_names(release) == ""
  expect with_headline("", district_level).lines.is_empty()
}

test "a line is shown in full even if its amount is 0, or is too large for 64 bits" {
  layout = places(["district"], [("A", ""), ("B", ""), ("C", ""), ("D", "")])
  var tally = Tally(layout)
  for _ in 0..3 { tally.add(layout.key(["A"]), Int.max_value()) }
  for amount in [5, -2, -3, 0] { tally.add(layout.key(["B"]), amount) }
  tally.add(layout.key(["C"]), 0)
  for _ in 0..5 { tally.add(layout.key(["D"]), 0) }

  var cube = Cube(tally.finish())
  release = cube.release(layout.finest(), 3)
  expect summary(release) == "all 27670116110564327421, A hidden, B 0, C hidden, D 0"
  expect release.lines.filter_map(line => line.total?.records) == [13, 4, 5]
}

test "a category that's coded like a total or an unspecified share prints between quotes" {
  layout =
    Layout([Classification("sex", ["sex"], [("female", ""), ("unspecified", ""), ("all", "")])])
  var cube = cube_with(layout, [(["female"], 6), (["unspecified"], 4), (["all"], 5), ([""], 3)])
  expect summary(cube.release(layout.finest(), 3))
    == `all 180, unspecified 30, female 60, "unspecified" 40, "all" 50`

  sexes = cube.table(layout.finest())
  expect sexes.cells.map(cell => "{sexes.labels(cell.key)}")
    == ["[unspecified]", "[female]", `["unspecified"]`, `["all"]`]
  expect sexes.labels(layout.key(["all"])) == [:category("all")]
  expect layout.codes(layout.key(["unspecified"])) == ["unspecified"]
}

test "a province that's coded `all` prints between quotes, but its unspecified share doesn't" {
  layout = places(["province", "district"], [("all", ""), ("X", "all"), ("Y", "all")])
  var cube = cube_with(layout, [(["X"], 1), (["Y"], 5), (["all"], 3)])
  expect summary(cube.release(layout.finest(), 3))
    == `all 90, "all" 90, all unspecified hidden, X hidden, Y 50`
}

test "a line that can't belong to the layout has no labels" {
  release = by_both("A/W 3")
  line = release.lines[0]
  expect release.labels(Line { ..line, key: Key { word: 7 } }) fails ForeignKey { .. }
  expect release.labels(Line { ..line, grain: Grain { mask: 1 } }) fails GrainError.foreign
}

test "the same records give the same release, whatever their order, amounts or the tables built" {
  layout = country()
  (records, headline, hidden) = each(
    ("A/W 1, A/X 5, B/W 6, C/W 8, C/X 9", none, "A/W, A/X, C/W, C/X"),
    (
      "A/W 1, A/X 9, A/Y 5, B/W 6",
      some(layout.grain(district_level)),
      "all/W, all/Y, North/W, North/Y, A/W, A/Y",
    ),
  )

  (grain, keys) = (layout.finest(), keys_of(records))
  var cube = country_cube(keys), reversed = country_cube(keys.reversed())
  var built = country_cube(keys), zeros = country_cube(keys, 0)
  _ = built.tables(layout.grains())

  lines = release_of(edit cube, grain, 3, headline).lines
  expect release_of(edit reversed, grain, 3, headline).lines == lines
  expect release_of(edit built, grain, 3, headline).lines == lines
  expect hidden_names(release_of(edit zeros, grain, 3, headline)) == hidden

  // The cube still gives the figure that the release hid.
  expect cube.table(grain).total(keys[0]) == Total { records: 1, amount: 10 }
}

test "a cube of provinces gives the same release as the cube of districts that it came from" {
  layout = places(
    ["province", "district"],
    [("North", ""), ("A", "North"), ("B", "North"), ("Capital", "")],
  )
  provinces = layout.grain(province_level)
  var first = cube_with(layout, [(["A"], 1), (["B"], 5), (["Capital"], 4)])
  var second = Cube(first.table(provinces))
  release = second.release(provinces, 3)
  expect summary(release) == "all 100, North 60, Capital 40"
  expect release.lines == first.release(provinces, 3).lines
}
