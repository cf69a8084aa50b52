// Times a census run, in which a few large districts and trades hold much of the total, and checks
// its tables and releases. The arguments are the number of rounds, the number of records, and
// `by-trade` to add a release that takes minutes.
// Records are made a block at a time, off the clock, so the times and the memory are the package's
// own.
import nested { Cube, Grain, Key, Layout, Table, Tally }
import parallel
import random
import ./checksums { fingerprint, fingerprint_at, is_right }
import ./sampling { Codebook, Row, Sample, grow_tree }

const block_size = 4096
const draw_count = 1 << 16
const threshold = 3
const full_count = 50_000_000

// A parent has from `least` to `most` children, and a higher `skew` makes large families rarer.
// Each child adds `digits` to its parent's code.
data Level { name: Str, least: Int, most: Int, skew: Int = 1, digits: Int }

// The nth most common leaf has a share of 1 / n^falloff. Each code's draws are side by side.
fn skewed_sample(edit rng: random.Rng, name: Str, falloff: F64, levels: [Level]) -> Sample {
  grown = grow_tree(name, levels.map(level => level.name), (at, parent) => {
    level = levels[at]
    spread = rng.float().powi(level.skew) * F64(level.most - level.least + 1)
    if level.least < level.most and rng.chance(0.03) { return [] }
    count = level.least + spread.floor().to_int_clamped(0, level.most)
    List.filled_by(count, child => "{parent}{(child + 1).zero_pad(level.digits)}")
  })

  Console.print("{name}: {grown.leaves.size} leaves, in {grown.tree.bits()} bits")
  var leaves = copy grown.leaves, parents = copy grown.parents
  parents.dedup()
  rng.shuffle(edit leaves)
  weights = List.filled_by(leaves.size, at => F64(at + 1).pow(-falloff))
  scale = 0.9 / weights.sum()

  // One code in ten stops above the last level, or is blank, as the first parent is.
  var shares = weights.map(weight => weight * scale)
  shares.push(0.03)
  shares.grow_by(parents.size - 1, 0.07 / F64(parents.size - 1))
  var draws = List<u16>(), so_far = 0.0
  for at, share in shares {
    so_far += share * F64(draw_count)
    draws.grow_to(so_far.round().to_int_clamped(0, draw_count), u16(at))
  }

  Sample { tree: grown.tree, codes: leaves + parents, draws }
}

data TextRow { place: Str, industry: Str, age: Str, amount: Int }

// Reorders the numbers that have so many bits.
fn scrambled(number: Int, bits: Int) -> Int {
  var word = u64(number)
  for _ in 0..3 {
    word = ((word +% 1) *% 0x9e37_79b9_7f4a_7c15) & ((u64(1) << bits) - 1)
    word ^= word >> (bits / 2 + 1)
  }

  Int(word)
}

// The records are numbered district by district.
fn row(samples: [Sample], number: Int, count: Int) -> Row {
  noise = scrambled(number, 62)
  Row {
    place: samples[0].draws[number * draw_count / count],
    industry: samples[1].draws[noise % draw_count],
    age: samples[2].draws[(noise >> 16) % draw_count],
    amount: (noise >> 32) % 1_000_000,
  }
}

fn timed<R: Owned, E>(edit spent: Duration, work: fn() -> R fails E) -> R fails E {
  start = Clock.monotonic()
  answer = work()
  spent += Clock.monotonic() - start
  answer
}

fn tally_as_text(layout: Layout, samples: [Sample], count: Int, edit spent: Duration) -> Table {
  var tally = timed(edit spent, () => Tally(layout))
  bits = count.bit_width()
  for start in 0..1 << bits by block_size {
    var rows = List<TextRow>()
    for at in start..min(start + block_size, 1 << bits) {
      number = scrambled(at, bits)
      if number >= count { continue }
      each = row(samples, number, count)
      rows.push(TextRow {
        place: samples[0].codes[each.place],
        industry: samples[1].codes[each.industry],
        age: samples[2].codes[each.age],
        amount: each.amount,
      })
    }

    timed(edit spent, () => {
      for each in rows {
        tally.add(layout.key([each.place, each.industry, each.age]), each.amount)
      }
    })
  }

  start = Clock.monotonic()
  finest = tally.finish()
  spent += Clock.monotonic() - start
  finest
}

fn tally_by_district(layout: Layout, samples: [Sample], count: Int, edit spent: Duration) -> Table {
  codebook = timed(edit spent, () => Codebook(layout, samples))
  var tally = timed(edit spent, () => Tally(layout))
  for start in 0..count by block_size {
    rows = List.filled_by(min(block_size, count - start), at => row(samples, start + at, count))
    timed(edit spent, () => {
      for each in rows { tally.add(codebook.key(each), each.amount) }
    })
  }

  start = Clock.monotonic()
  finest = tally.finish()
  spent += Clock.monotonic() - start
  finest
}

fn fingerprint_of_records(layout: Layout, samples: [Sample], count: Int) -> u64 {
  codebook = Codebook(layout, samples)
  var sum: u64 = 0
  for number in 0..count {
    each = row(samples, number, count)
    sum = sum +% fingerprint(codebook.key(each), 1, each.amount)
  }

  sum
}

fn published_grain(layout: Layout) -> Grain {
  layout.grain([("place", "district"), ("industry", "sector"), ("age", "band")])
}

// Labels and breaks down each cell of district by sector by age band. Returns the size of all the
// codes that it was given.
fn publish(edit cube: Cube, layout: Layout) -> Int {
  grain = published_grain(layout)
  published = cube.table(grain)
  var code_bytes = 0
  for cell in published.cells {
    for label in published.labels(cell.key) {
      if label is :category(code) | :unspecified(code) { code_bytes += code.size }
    }

    split = cube.breakdown(grain, cell.key, "industry")
    var sum = split.unspecified
    for child in split.children {
      sum = sum.plus(child.total)
      code_bytes += child.code.size
    }

    if sum != cell.total() or split.parent != sum { panic("a breakdown doesn't add up") }
  }

  code_bytes
}

fn run_round(layout: Layout, samples: [Sample], count: Int, expected: u64, checks_all: Bool) {
  var as_text = 0s, by_district = 0s, building = 0s, publishing = 0s
  grain = layout.finest()
  from_text = fingerprint_at(tally_as_text(layout, samples, count, edit as_text).cells, grain)
  var cube = Cube(tally_by_district(layout, samples, count, edit by_district))
  tables = timed(edit building, () => cube.tables(layout.grains()))
  code_bytes = timed(edit publishing, () => publish(edit cube, layout))

  finest = cube.table(grain)
  if from_text != expected or fingerprint_at(finest.cells, grain) != expected {
    panic("the finest table doesn't match the records")
  }

  if checks_all {
    if parallel.map(tables, each => is_right(each, finest)).has(false) {
      panic("a table doesn't match the finest one")
    }

    cell_count = tables.sum(each => each.cells.size)
    Console.print("{finest.cells.size} cells, and {cell_count} in all {tables.size} tables")
    Console.print("{code_bytes} bytes of codes in the labels and breakdowns")
  }

  total = as_text + by_district + building + publishing
  tallies = "as text {as_text.ms()}, by district {by_district.ms()}"
  Console.print("{total.ms()} ms: {tallies}, tables {building.ms()}, breakdowns {publishing.ms()}")
}

// Checks each line of a release against the cube. No top total of the full census has to be hidden.
// Returns how many lines are hidden but aren't small.
fn run_release(edit cube: Cube, layout: Layout, grain: Grain, headline: Grain?) -> Int {
  var releasing = 0s, small = 0, others = 0
  is_full = cube.table(layout.grain([])).total(Key.blank()).records == full_count
  top_grains = [("place", "region"), ("industry", "sector"), ("age", "band")].map(
    level => layout.grain([level])
  )
  release = timed(edit releasing, () => {
    kept = headline else return cube.release(grain, threshold)
    cube.release_with_headline(grain, threshold, kept)
  })

  for line in release.lines {
    total = cube.table(line.grain).total(line.key)
    if line.total is some(shown) {
      if shown != total or total.records < threshold { panic("a line is shown wrongly") }
    } else if headline is some(kept) and kept.covers(line.grain) {
      panic("a line of the headline is hidden")
    } else if total.records < threshold {
      small += 1
    } else if top_grains.has(line.grain) and is_full {
      panic("a top total is hidden")
    } else {
      others += 1
    }
  }

  hidden = "{small} small and {others} more hidden"
  kind = if headline is none { "a release" } else { "with a headline, a release" }
  Console.print("{releasing.ms()} ms: {kind} of {release.lines.size} lines, {hidden}")
  others
}

fn main() {
  rounds = (Env.args().get(0)?.to_int()) else 1
  count = (Env.args().get(1)?.to_int()) else full_count
  var rng = random.new(1)
  samples = [
    skewed_sample(edit rng, "place", 1.15, [
      Level { name: "region", least: 12, most: 12, digits: 2 },
      Level { name: "province", least: 4, most: 20, digits: 2 },
      Level { name: "district", least: 10, most: 62, skew: 2, digits: 2 },
    ]),
    skewed_sample(edit rng, "industry", 1.15, [
      Level { name: "sector", least: 21, most: 21, digits: 2 },
      Level { name: "division", least: 1, most: 9, digits: 1 },
      Level { name: "group", least: 1, most: 7, skew: 2, digits: 1 },
      Level { name: "trade", least: 1, most: 8, skew: 3, digits: 1 },
    ]),
    skewed_sample(edit rng, "age", 0.2, [
      Level { name: "band", least: 20, most: 20, digits: 2 },
      Level { name: "year", least: 5, most: 5, digits: 1 },
    ]),
  ]

  layout = Layout(samples.map(each => each.tree))
  expected = fingerprint_of_records(layout, samples, count)
  for round in 0..rounds { run_round(layout, samples, count, expected, round == 0) }

  var tallying = 0s
  var cube = Cube(tally_by_district(layout, samples, count, edit tallying))
  for headline in [none, some(layout.grain([("place", "district")]))] {
    others = run_release(edit cube, layout, published_grain(layout), headline)
    if count == full_count and others > 17_471 * 105 / 100 { panic("the release hides much more") }
  }

  if Env.args().get(2) is some(word) and "{word}" == "by-trade" {
    by_trade = layout.grain([("place", "province"), ("industry", "trade"), ("age", "band")])
    _ = run_release(edit cube, layout, by_trade, none)
  }
}
