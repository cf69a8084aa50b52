// A release's lines and their labels. protection.tests has which of them are hidden.
import /test/releasing { release_of }
import ./classification { Classification }
import ./country {
  by_both, by_district, country, country_cube, district_level, keys_of, sector_level, with_headline,
}
import ./cube { Cube }
import ./release_text { hidden_names, summary }
import ./tally { Tally }

test "partly coded records and a branch that ends early are each listed once" {
  records = "- 1, North 2, A 3, Capital 4"
  expect summary(by_district(records, 1))
    == "all/all 100, unspecified/all 10, North/all 50, North unspecified/all 20, A/all 30, "
      + "Capital/all 40"
  expect summary(by_district(records, 11))
    == "all/all hidden, unspecified/all hidden, North/all hidden, North unspecified/all hidden, "
      + "A/all hidden, Capital/all hidden"
}

test "with no records, a release has no lines" {
  expect by_district("").lines.is_empty() and by_both("").lines.is_empty()
}

test "a headline may be the whole release, and may have no lines" {
  release = with_headline("A/W 1, A/X 5, B/W 6", district_level + sector_level, 1)
  expect release.lines.size == 11 and hidden_names(release) == ""
  expect with_headline("", district_level).lines.is_empty()
}

test "a category that's coded like a total or an unspecified share prints between quotes" {
  layout =
    Layout([Classification("sex", ["sex"], [("female", ""), ("unspecified", ""), ("all", "")])])
  var tally = Tally(layout)
  for (code, records) in [("female", 6), ("unspecified", 4), ("all", 5), ("", 3)] {
    for _ in 0..records { tally.add(layout.key([code]), 10) }
  }

  var cube = Cube(tally.finish())
  expect summary(cube.release(layout.finest(), 3))
    == `all 180, unspecified 30, female 60, "unspecified" 40, "all" 50`

  sexes = cube.table(layout.finest())
  expect sexes.cells.map(cell => "{sexes.labels(cell.key)}")
    == ["[unspecified]", "[female]", `["unspecified"]`, `["all"]`]
  expect sexes.labels(layout.key(["all"])) == [:category("all")]
  expect layout.codes(layout.key(["unspecified"])) == ["unspecified"]
}

test "a line that can't belong to the layout has no labels" {
  release = by_both("A/W 3")
  line = release.lines[0]
  expect release.labels(Line { ..line, key: Key { word: 7 } }) fails ForeignKey { .. }
  expect release.labels(Line { ..line, grain: Grain { mask: 1 } }) fails GrainError.foreign
}

test "the same records give the same release, whatever their order, amounts or the tables built" {
  layout = country()
  (records, headline, hidden) = each(
    ("A/W 1, A/X 5, B/W 6, C/W 8, C/X 9", none, "A/W, A/X, C/W, C/X"),
    (
      "A/W 1, A/X 9, A/Y 5, B/W 6",
      some(layout.grain(district_level)),
      "all/W, all/Y, North/W, North/Y, A/W, A/Y",
    ),
  )

  (grain, keys) = (layout.finest(), keys_of(records))
  var cube = country_cube(keys), reversed = country_cube(keys.reversed())
  var built = country_cube(keys), zeros = country_cube(keys, 0)
  _ = built.tables(layout.grains())

  lines = release_of(edit cube, grain, 3, headline).lines
  expect release_of(edit reversed, grain, 3, headline).lines == lines
  expect release_of(edit built, grain, 3, headline).lines == lines
  expect hidden_names(release_of(edit zeros, grain, 3, headline)) == hidden

  // The cube still gives the figure that the release hid.
  expect cube.table(grain).total(keys[0]) == Total { records: 1, amount: 10 }
}
