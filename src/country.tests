// A small country for the releases that are worked by hand, and a short way to write its records.
import ./classification { Classification }
import ./cube { Cube }
import ./keys { Key }
import ./layout { Layout }
import ./release { Release }
import ./tally { Tally }

pub fn country() -> Layout {
  north = [("North", ""), ("A", "North"), ("B", "North"), ("C", "North"), ("D", "North")]
  others = [("South", ""), ("E", "South"), ("F", "South"), ("Capital", "")]
  Layout([
    Classification("place", ["province", "district"], north[..] + others),
    Classification("industry", ["sector"], [("W", ""), ("X", ""), ("Y", ""), ("Z", "")]),
  ])
}

pub data TooManyRecords {}

// "A/W 3, B 2" is three records coded to A and W, and two to B. A place of "-" isn't coded.
pub fn keys_of(records: Str) -> List<Key> {
  layout = country()
  var keys = List<Key>()
  for group in records.split(',') {
    (codes, count) = group.trim().cut(' ')
    (place, sector) = codes.cut('/')
    size = u8.of(count?.to_int() else 0) else fail TooManyRecords {}
    keys.grow_by(size, layout.key([place.trim_prefix("-"), sector else ""]))
  }

  keys
}

pub fn country_cube(keys: [Key], amount: Int = 10) -> Cube {
  var tally = Tally(country())
  for key in keys { tally.add(key, amount) }
  Cube(tally.finish())
}

// A release by district alone.
pub fn by_district(records: Str, threshold: Int = 3) -> Release {
  var cube = country_cube(keys_of(records))
  cube.release(country().grain([("place", "district")]), threshold)
}

// A release by district and sector.
pub fn by_both(records: Str) -> Release {
  var cube = country_cube(keys_of(records))
  cube.release(country().finest(), 3)
}

pub const district_level: [(Str, Str)] = [("place", "district")]
pub const province_level: [(Str, Str)] = [("place", "province")]
pub const sector_level: [(Str, Str)] = [("industry", "sector")]

// A release by district and sector, with these levels as its headline.
pub fn with_headline(records: Str, levels: [(Str, Str)], threshold: Int = 3) -> Release {
  var cube = country_cube(keys_of(records))
  cube.release_with_headline(country().finest(), threshold, country().grain(levels))
}
