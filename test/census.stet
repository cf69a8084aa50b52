// Times a census run, and checks its tables and releases. The arguments are the number of rounds
// and the number of records.
import nested { Cube, Grain, Layout, Table, Tally }
import parallel
import ./census_data {
  block_size, census_samples, full_count, row, scrambled, tally_by_district, timed, top_grains,
}
import ./fingerprints { fingerprint, fingerprint_at, is_right }
import ./releasing { checked_release }
import ./sampling { Codebook, Sample }

// How many lines that aren't small the full census's release hides, with its headline or without.
// A change to the search may hide up to 5% more.
const usual_cover = 17_471
const max_cover = usual_cover * 105 / 100

data TextRow { place: Str, industry: Str, age: Str, amount: Int }

fn tally_as_text(layout: Layout, samples: [Sample], count: Int, edit spent: Duration) -> Table {
  var tally = timed(edit spent, () => Tally(layout))
  bits = count.bit_width()
  for start in 0..1 << bits by block_size {
    var rows = List<TextRow>()
    for at in start..min(start + block_size, 1 << bits) {
      number = scrambled(at, bits)
      if number >= count { continue }
      each = row(samples, number, count)
      rows.push(TextRow {
        place: samples[0].codes[each.place],
        industry: samples[1].codes[each.industry],
        age: samples[2].codes[each.age],
        amount: each.amount,
      })
    }

    timed(edit spent, () => {
      for each in rows {
        tally.add(layout.key([each.place, each.industry, each.age]), each.amount)
      }
    })
  }

  start = Clock.monotonic()
  finest = tally.finish()
  spent += Clock.monotonic() - start
  finest
}

fn fingerprint_of_records(layout: Layout, samples: [Sample], count: Int) -> u64 {
  codebook = Codebook(layout, samples)
  var sum: u64 = 0
  for number in 0..count {
    each = row(samples, number, count)
    sum = sum +% fingerprint(codebook.key(each), 1, each.amount)
  }

  sum
}

fn published_grain(layout: Layout) -> Grain {
  layout.grain([("place", "district"), ("industry", "sector"), ("age", "band")])
}

// Labels and breaks down each cell of district by sector by age band. Returns the size of all the
// codes that it was given.
fn publish(edit cube: Cube, layout: Layout) -> Int {
  grain = published_grain(layout)
  published = cube.table(grain)
  var code_bytes = 0
  for cell in published.cells {
    for label in published.labels(cell.key) {
      if label is :category(code) | :unspecified(code) { code_bytes += code.size }
    }

    split = cube.breakdown(grain, cell.key, "industry")
    var sum = split.unspecified
    for child in split.children {
      sum = sum.plus(child.total)
      code_bytes += child.code.size
    }

    if sum != cell.total() or split.parent != sum { panic("a breakdown doesn't add up") }
  }

  code_bytes
}

fn run_round(layout: Layout, samples: [Sample], count: Int, expected: u64, checks_all: Bool) {
  var as_text = 0s, by_district = 0s, building = 0s, publishing = 0s
  grain = layout.finest()
  from_text = fingerprint_at(tally_as_text(layout, samples, count, edit as_text).cells, grain)
  var cube = Cube(tally_by_district(layout, samples, count, edit by_district))
  tables = timed(edit building, () => cube.tables(layout.grains()))
  code_bytes = timed(edit publishing, () => publish(edit cube, layout))

  finest = cube.table(grain)
  if from_text != expected or fingerprint_at(finest.cells, grain) != expected {
    panic("the finest table doesn't match the records")
  }

  if checks_all {
    if parallel.map(tables, each => is_right(each, finest)).has(false) {
      panic("a table doesn't match the finest one")
    }

    cell_count = tables.sum(each => each.cells.size)
    Console.print("{finest.cells.size} cells, and {cell_count} in all {tables.size} tables")
    Console.print("{code_bytes} bytes of codes in the labels and breakdowns")
  }

  total = as_text + by_district + building + publishing
  tallies = "as text {as_text.ms()}, by district {by_district.ms()}"
  Console.print("{total.ms()} ms: {tallies}, tables {building.ms()}, breakdowns {publishing.ms()}")
}

fn run_releases(layout: Layout, samples: [Sample], count: Int) {
  var tallying = 0s
  var cube = Cube(tally_by_district(layout, samples, count, edit tallying))
  for headline in [none, some(layout.grain([("place", "district")]))] {
    outcome = checked_release(edit cube, published_grain(layout), headline, top_grains(layout))
    kind = if headline is none { "a release" } else { "a release with a headline" }
    Console.print("{kind}: {outcome}")

    // With fewer records, the table is sparser and more has to be hidden.
    if count != full_count { continue }
    if outcome.lost_top_totals > 0 { panic("a top total is hidden") }
    if outcome.cover > max_cover { panic("the release hides much more") }
  }
}

fn main() {
  rounds = (Env.args().get(0)?.to_int()) else 1
  count = (Env.args().get(1)?.to_int()) else full_count
  samples = census_samples()
  layout = Layout(samples.map(each => each.tree))
  expected = fingerprint_of_records(layout, samples, count)
  for round in 0..rounds { run_round(layout, samples, count, expected, round == 0) }
  run_releases(layout, samples, count)
}
