// Storing keys with one layout, and reading them back with another.
import ./classification { Classification }
import ./layout { Layout }

const north: (Str, Str) = ("North", "")
const highfell: (Str, Str) = ("Highfell", "North")
const lakeside: (Str, Str) = ("Lakeside", "North")
const eastmoor: (Str, Str) = ("Eastmoor", "North")
const capital: (Str, Str) = ("Capital", "")

// Its words are 4 for North, 5 for Highfell, 6 for Lakeside and 8 for Capital.
const original: List<(Str, Str)> = [north, highfell, lakeside, capital]

fn places(rows: [(Str, Str)]) -> Layout {
  Layout([Classification("place", ["province", "district"], rows)])
}

test "a stored key is refused once a district has been added" {
  revised = places([north, eastmoor, highfell, lakeside, capital])
  expect revised.key_from_bits(places(original).key(["Highfell"]).bits()) is none
}

test "a stored key is refused once the provinces have been reordered" {
  revised = places([capital, north, highfell, lakeside])
  expect revised.key_from_bits(places(original).key(["North"]).bits()) is none
}
