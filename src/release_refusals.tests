// When a release is refused, and with which failure.
import ./country {
  by_district, country, country_cube, district_level, keys_of, province_level, sector_level,
  with_headline,
}
import ./cube { Cube }
import ./keys { Grain, Key }
import ./layout { Layout }
import ./release { HeadlineError, Release, SmallHeadline, ThresholdTooLow }
import ./release_text { summary }
import ./samples { chain }
import ./tables { GrainError }

test "a threshold below 1 is refused" {
  threshold = each(0, -1, Int.min_value())
  expect by_district("- 1, North 2, A 3, Capital 4", threshold) fails ThresholdTooLow { threshold }
}

test "a grain that's refused for a table is refused for a release" {
  layout = country()
  var cube = country_cube(keys_of("A/W 1, A/X 5, B/W 6, C/W 8, C/X 9"))
  expect cube.release(Layout([chain("place", 9)]).finest(), 3) fails GrainError.foreign

  var provinces = Cube(cube.table(layout.grain([("place", "province")])))
  expect provinces.release(layout.grain([("place", "district")]), 3) fails GrainError.too_fine
}

// This wouldn't compile if `release` could fail in any way that isn't listed.
fn with_listed_failures(edit cube: Cube, grain: Grain) -> Release
    fails GrainError | ThresholdTooLow {
  cube.release(grain, 3)
}

test "with no headline, only a grain or a threshold is refused, and a small grand total is hidden" {
  var cube = country_cube(keys_of("A/W 2"))
  expect summary(with_listed_failures(edit cube, country().grain([]))) == "all/all hidden"
}

test "a headline that's finer than the release in any classification is refused" {
  layout = country()
  var cube = country_cube(keys_of("A/W 1, A/X 5, B/W 6"))
  for (own, other) in [
    (province_level + sector_level, district_level),
    (district_level, sector_level),
  ] {
    (grain, headline) = (layout.grain(own), layout.grain(other))
    expect cube.release_with_headline(grain, 3, headline) fails HeadlineError.too_fine
    expect cube.release_with_headline(grain, 0, headline) fails ThresholdTooLow { threshold: 0 }
  }
}

test "a headline with a small line is refused, with the key of its first small cell" {
  layout = country()
  records = "A/W 1, A/X 2, B/W 2, C/X 1"
  expect with_headline(records, district_level) fails SmallHeadline { key: layout.key(["B", ""]) }
  expect summary(with_headline(records, province_level)).contains("North/all 60")
  expect with_headline("A/W 5, North/W 2", district_level) fails SmallHeadline {
    key: layout.key(["North", ""]),
  }

  expect with_headline("A/W 2", []) fails SmallHeadline { key: Key.blank() }
}

test "the threshold is checked first, then the grain, the headline's grain and its lines" {
  layout = country()
  (own, too_fine) = (layout.grain(province_level), layout.finest())
  foreign = Layout([chain("place", 9)]).finest()
  var cube = country_cube(keys_of("A/W 1"))
  var coarse = Cube(cube.table(own))
  expect coarse.release_with_headline(foreign, 0, foreign) fails ThresholdTooLow { threshold: 0 }
  expect coarse.release_with_headline(too_fine, 3, foreign) fails GrainError.too_fine
  expect coarse.release_with_headline(foreign, 3, too_fine) fails GrainError.foreign
  expect coarse.release_with_headline(own, 3, foreign) fails HeadlineError.foreign
  expect coarse.release_with_headline(own, 3, too_fine) fails HeadlineError.too_fine
  expect coarse.release_with_headline(own, 3, own) fails SmallHeadline { .. }
}

fn refusal(grain: Grain, headline: Grain) -> Text {
  var whole = country_cube(keys_of("A/W 3"))
  var cube = Cube(whole.table(country().grain(district_level)))
  _ = cube.release_with_headline(grain, 3, headline) catch e { return "{e}" }
  "accepted"
}

test "a refusal's words say whether the grain or the headline is wrong, and how" {
  layout = country()
  (districts, sectors) = (layout.grain(district_level), layout.grain(sector_level))
  foreign = Layout([chain("place", 9)]).finest()
  expect refusal(districts, sectors)
    == "the headline is too fine, as it has a level that the release doesn't"
  expect refusal(districts, foreign)
    == "the headline can't belong to this layout, so it was made by another layout"
  expect refusal(layout.finest(), each(sectors, foreign))
    == "the grain has a level that has already been totalled over"
}
