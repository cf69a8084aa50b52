// Totals the jobs in a small business register, and prints a table by province and sector, and then
// every level of place.
import nested { Classification, Cube, Grain, GrainError, Key, Layout, Tally }

// A code and its parent. Capital has no districts.
const places: List<(Str, Str)> = [
  ("North", ""),
  ("Highfell", "North"),
  ("Lakeside", "North"),
  ("South", ""),
  ("Delta", "South"),
  ("Dunes", "South"),
  ("Capital", ""),
]

const industries: List<(Str, Str)> = [
  ("Farming", ""),
  ("Rice", "Farming"),
  ("Tea", "Farming"),
  ("Retail", ""),
  ("Books", "Retail"),
  ("Food", "Retail"),
]

const ages: List<(Str, Str)> = [("15-39", ""), ("15-24", "15-39"), ("25-39", "15-39"), ("40+", "")]

// Place, industry, age and jobs. Some records stop above the last level, or have no code at all.
const register = """
  Highfell,Tea,15-24,120
  Highfell,Farming,40+,30
  Lakeside,Books,25-39,8
  North,Food,,15
  Delta,Rice,15-39,200
  Delta,,40+,5
  Capital,Books,25-39,40
  ,Food,15-24,2
  """

fn print_places(edit cube: Cube, grain: Grain, key: Key, indent: Str) {
  split = cube.breakdown(grain, key, "place") catch GrainError.no_finer_level { return }
  for child in split.children {
    if child.key == key { return }  // The branch ends here.
    Console.print("{indent}{child.code}: {child.total.amount}")

    // allow(may-not-terminate): each call is one level further down the tree.
    print_places(edit cube, split.grain, child.key, "{indent}  ")
  }

  Console.print("{indent}unspecified: {split.unspecified.amount}")
}

fn main() {
  layout = Layout([
    Classification("place", ["province", "district"], places),
    Classification("industry", ["sector", "trade"], industries),
    Classification("age", ["band", "group"], ages),
  ])

  var tally = Tally(layout)
  for line in register.lines() {
    [place, industry, age, jobs] = line.split(',').list() else panic("a line has four fields")
    tally.add(layout.key([place, industry, age]), jobs.to_int() else panic("jobs are a number"))
  }

  var cube = Cube(tally.finish())
  by_sector = cube.table(layout.grain([("place", "province"), ("industry", "sector")]))
  Console.print("Jobs by province and sector")
  for cell in by_sector.cells {
    labels = by_sector.labels(cell.key)
    Console.print("  {labels[0]}, {labels[1]}: {cell.amount}")
  }

  country = layout.grain([])
  Console.print("Jobs in the whole country: {cube.table(country).total(Key.blank()).amount}")
  print_places(edit cube, country, Key.blank(), "  ")
}
