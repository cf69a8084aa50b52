import random
import ./classification { Classification }
import ./cube { Cube }
import ./plain { any_amount }
import ./plain_release { Request, any_request }
import ./samples { Shape, any_grains, chain }
import ./tally { Tally }

fn country() -> Layout {
  north = [("North", ""), ("A", "North"), ("B", "North"), ("C", "North"), ("D", "North")]
  others = [("South", ""), ("E", "South"), ("F", "South"), ("Capital", "")]
  Layout([
    Classification("place", ["province", "district"], north[..] + others),
    Classification("industry", ["sector"], [("W", ""), ("X", ""), ("Y", ""), ("Z", "")]),
  ])
}

// "A/W 3, B 2" is three records coded to A and W, and two to B. A place of "-" isn't coded.
fn keys_of(records: Str) -> List<Key> {
  layout = country()
  var keys = List<Key>()
  for group in records.split(',') {
    (codes, count) = group.trim().cut(' ')
    (place, sector) = codes.cut('/')
    keys.grow_by(count?.to_int() else 0, layout.key([place.trim_prefix("-"), sector else ""]))
  }

  keys
}

fn cube_of(keys: [Key], amount: Int = 10) -> Cube {
  var tally = Tally(country())
  for key in keys { tally.add(key, amount) }
  Cube(tally.finish())
}

fn by_district(records: Str, threshold: Int = 3) -> Release {
  var cube = cube_of(keys_of(records))
  cube.release(country().grain([("place", "district")]), threshold)
}

fn by_both(records: Str) -> Release {
  var cube = cube_of(keys_of(records))
  cube.release(country().finest(), 3)
}

fn Release.name(self, line: Line) -> Text { @labels(line).map(label => "{label}").join("/") }

fn Release.summary(self) -> Text {
  @lines
    .map(line => {
      if line.total is some(total) {
        "{@name(line)} {total.amount}"
      } else {
        "{@name(line)} hidden"
      }
    })
    .join(", ")
}

fn Release.hidden(self) -> Text {
  @lines.filter(line => line.total is none).map(line => @name(line)).join(", ")
}

test "partly coded records and a branch that ends early are each listed once" {
  records = "- 1, North 2, A 3, Capital 4"
  expect by_district(records, 1).summary()
    == "all/all 100, unspecified/all 10, North/all 50, North unspecified/all 20, A/all 30, "
      + "Capital/all 40"
  expect by_district(records, 11).summary()
    == "all/all hidden, unspecified/all hidden, North/all hidden, North unspecified/all hidden, "
      + "A/all hidden, Capital/all hidden"
}

test "with no records, a release has no lines" {
  expect by_district("").lines.is_empty() and by_both("").lines.is_empty()
}

test "a threshold below 1 is refused" {
  threshold = each(0, -1, Int.min_value())
  expect by_district("- 1, North 2, A 3, Capital 4", threshold) fails ThresholdTooLow { threshold }
}

test "a grain that's refused for a table is refused for a release" {
  layout = country()
  var cube = cube_of(keys_of("A/W 1, A/X 5, B/W 6, C/W 8, C/X 9"))
  expect cube.release(Layout([chain("place", 9)]).finest(), 3) fails GrainError.foreign

  var provinces = Cube(cube.table(layout.grain([("place", "province")])))
  expect provinces.release(layout.grain([("place", "district")]), 3) fails GrainError.too_fine
}

test "a line that can't belong to the layout has no labels" {
  release = by_both("A/W 3")
  line = release.lines[0]
  expect release.labels(Line { ..line, key: Key { word: 7 } }) fails ForeignKey { .. }
  expect release.labels(Line { ..line, grain: Grain { mask: 1 } }) fails GrainError.foreign
}

fn Request.release(self, threshold: Int) -> Release {
  var cube = Cube(@finest())
  cube.release(@grain(), threshold)
}

fn check_release(request: Request, threshold: Int) {
  (release, expected) = (request.release(threshold), request.lines())
  expect release.lines.map(line => release.name(line))
    == expected.map(line => line.labels.join("/"))
  expect request.exposed(release.lines.map(line => line.total is not none), threshold) == []

  has_small = expected.any(line => line.total.records < threshold)
  for at, line in release.lines {
    if line.total is some(total) {
      expect total == expected[at].total and total.records >= threshold
    } else {
      expect has_small and (at > 0 or request.records.size < threshold)
    }
  }
}

test "a release has every line, its figures are true, and none gives a small one away" (seed: u32) {
  var rng = random.new(seed)
  check_release(any_request(edit rng, each(Shape.all)), rng.between(1, 6))
}

test "a release ignores the records' order and the tables built, and its choice their amounts" (
  seed: u32,
) {
  var rng = random.new(seed)
  shape = each(Shape.all)
  var request = any_request(edit rng, shape)
  first = request.release(3)

  rng.shuffle(edit request.records)
  var cube = Cube(request.finest())
  _ = cube.tables(any_grains(edit rng, first.layout, shape))
  expect cube.release(request.grain(), 3).lines == first.lines

  for edit record in request.records { record.1 = any_amount(edit rng) }
  expect request.release(3).hidden() == first.hidden()
}
