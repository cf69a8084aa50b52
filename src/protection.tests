// Which lines a release hides, in cases that are worked by hand.
import ./country {
  by_both, by_district, district_level, province_level, sector_level, with_headline,
}
import ./cube { Cube }
import ./release_text { hidden_names, summary }
import ./samples { Tree, flat, layout_of }
import ./tally { Tally }

test "a small district is covered by the sibling with the fewest records, unless one is small too" {
  expect hidden_names(by_district("A 1, B 9, C 5")) == "A/all, C/all"
  expect hidden_names(by_district("A 1, B 2, C 5")) == "A/all, B/all"
  expect hidden_names(by_district("A 3, B 9, C 5")) == ""
  expect hidden_names(by_district("A 1, B 9, C 5, North 4")) == "North unspecified/all, A/all"
}

test "a small province is covered by another, and by as few of its parts as can be" {
  expect summary(by_district("A 2, E 4, F 20"))
    == "all/all 260, North/all hidden, A/all hidden, South/all hidden, E/all hidden, F/all 200"
  expect hidden_names(by_district("A 2, E 4, F 20, Capital 3")) == "North/all, A/all, Capital/all"
  expect hidden_names(by_district("A 2, E 4, F 20, Capital 99")) == "North/all, A/all, Capital/all"
}

test "a small cell is covered by a rectangle, which leaves the subtotals shown" {
  expect summary(by_both("A/W 1, A/X 5, B/W 6, B/X 7"))
    == "all/all 190, all/W 70, all/X 120, North/all 190, North/W 70, North/X 120, "
      + "A/all 60, A/W hidden, A/X hidden, B/all 130, B/W hidden, B/X hidden"
}

test "an empty cell is no cover" {
  release = by_both("A/W 1, A/X 5, B/W 6, C/W 8, C/X 9")
  expect release.lines.size == 14 and not summary(release).contains("B/X")
  expect hidden_names(release) == "A/W, A/X, C/W, C/X"
}

test "where there's no rectangle, a longer cycle keeps the subtotals shown" {
  expect hidden_names(by_both("A/W 1, A/X 5, B/X 5, B/Y 5, C/Y 5, C/W 5"))
    == "A/W, A/X, B/X, B/Y, C/W, C/Y"
}

test "small cells that form a cycle need no more cover" {
  expect hidden_names(by_both("A/W 1, A/X 1, B/X 1, B/Y 1, C/Y 1, C/W 1, A/Y 5, B/W 5, C/X 5"))
    == "A/W, A/X, B/X, B/Y, C/W, C/Y"
}

test "two hidden cells in every row and column aren't always enough" {
  small = ["A/W", "A/X", "B/W", "B/X", "B/Y", "C/Y", "C/Z", "D/Y", "D/Z"]
  others = ["A/Y", "A/Z", "B/Z", "C/W", "C/X", "D/W", "D/X"]
  release = by_both((small.map(name => "{name} 2") + others.map(name => "{name} 5")).join(", "))
  expect small.all(name => hidden_names(release).contains(name))
  expect others.count(name => hidden_names(release).contains(name)) == 1
  expect release.lines.count(line => line.total is none) == 10
}

test "small cells on a diagonal share their cover, and leave every subtotal shown" {
  var parents = Map<Text, Text>()
  for province in 0..10 {
    parents["{province}"] = ""
    for district in 1..=20 { parents["{province}.{district}"] = "{province}" }
  }

  place = layout_of([Tree { name: "place", depth: 2, parents }]).axes[0].tree
  layout = Layout([place, flat("industry", 20), flat("age", 5)])
  var tally = Tally(layout)
  for cell in 0..20_000 {
    (district, sector, band) = (cell / 100 % 20 + 1, cell / 5 % 20 + 1, cell % 5 + 1)
    key = layout.key(["{cell / 2000}.{district}", "{sector}", "{band}"])
    for _ in 0..(if district == sector and band == 1 { 1 } else { 5 }) { tally.add(key, 10) }
  }

  var cube = Cube(tally.finish())
  release = cube.release(layout.finest(), 3)
  finest = cube.table(layout.finest())
  hidden = release.lines.filter(line => line.total is none)
  expect release.lines.size == 26_586 and hidden.all(line => line.grain == layout.finest())
  expect hidden.count(line => finest.total(line.key).records == 1) == 200
  expect hidden.size <= 200 + 1200
}

test "in a huge family, a cell's only cover is found even if it comes last" {
  layout = Layout([flat("place", 600), flat("industry", 3)])
  var tally = Tally(layout)
  tally.add(layout.key(["1", "1"]), 10)
  for district in 4..=600 {
    for _ in 0..3 { tally.add(layout.key(["{district}", "1"]), 10) }
  }

  for codes in [["1", "2"], ["2", "2"], ["2", "3"], ["3", "3"], ["3", "1"]] {
    for _ in 0..9 { tally.add(layout.key(codes), 10) }
  }

  var cube = Cube(tally.finish())
  expect hidden_names(cube.release(layout.finest(), 3)) == "1/1, 1/2, 2/2, 2/3, 3/1, 3/3"
}

test "a headline of districts keeps their totals shown, and the sectors' are hidden instead" {
  records = "A/W 1, A/X 5, B/W 6"
  expect by_both(records).lines.size == 11
  expect hidden_names(by_both(records)) == "A/all, A/W, B/all, B/W"
  expect with_headline(records, province_level + sector_level).lines == by_both(records).lines
  expect summary(with_headline(records, district_level))
    == "all/all 120, all/W hidden, all/X hidden, North/all 120, North/W hidden, North/X hidden, "
      + "A/all 60, A/W hidden, A/X hidden, B/all 60, B/W 60"
}

test "the headline decides whether a cover is found across the places or across the sectors" {
  records = "A/W 1, A/X 5, E/W 6"
  expect summary(with_headline(records, sector_level))
    == "all/all 120, all/W 70, all/X 50, North/all hidden, North/W hidden, North/X 50, "
      + "A/all hidden, A/W hidden, A/X 50, South/all hidden, South/W hidden, E/all hidden, E/W hidden"
  expect hidden_names(with_headline(records, province_level))
    == "all/W, all/X, North/W, North/X, A/W, A/X"
}

test "beside a headline, the cover is still the one with the fewest records" {
  expect hidden_names(with_headline("A/W 1, A/X 9, A/Y 5, B/W 6", district_level))
    == "all/W, all/Y, North/W, North/Y, A/W, A/Y"
}

test "a headline that a rectangle leaves shown changes nothing" {
  records = "A/W 1, A/X 5, B/W 6, B/X 7"
  for levels in [district_level, province_level + sector_level, []] {
    expect hidden_names(with_headline(records, levels)) == "A/W, A/X, B/W, B/X"
    expect with_headline(records, levels).lines == by_both(records).lines
  }
}

test "a branch that ends early and an unspecified share are in the headline, as in its table" {
  expect summary(with_headline("Capital/W 1, Capital/X 5, -/W 3", district_level))
    == "all/all 90, all/W hidden, all/X hidden, unspecified/all 30, unspecified/W 30, "
      + "Capital/all 60, Capital/W hidden, Capital/X hidden"
}

test "a province's unspecified share isn't in a headline of provinces, though it has the same key" {
  expect hidden_names(with_headline("North/W 1, A/W 5", province_level))
    == "North unspecified/all, North unspecified/W, A/all, A/W"
}

// Skips lines until the pause is over, and counts them.
fn sit_out(edit pause: Pause) -> Int {
  var skipped = 0
  while pause.is_on() {
    pause.note_skipped()
    skipped += 1
  }

  skipped
}

test "each failure in a row about doubles the pause, up to a limit, and a success starts it afresh" {
  var pause = Pause {}
  for length in [0, 1, 3, 7, 10, 10] {
    pause.note_failure(10)
    expect sit_out(edit pause) == length
  }

  pause.note_success()
  pause.note_failure(10)
  expect sit_out(edit pause) == 0
}
