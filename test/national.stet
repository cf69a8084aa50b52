// Totals 50 million records into every table of three classifications of a real country's size,
// prints the times, and checks each table. An argument sets another number of records.
import nested { Cube, Layout, Table, Tally }
import parallel
import random
import ./fingerprints { fingerprint, fingerprint_at, is_right }
import ./sampling { Codebook, Row, Sample, grow_tree }

// Each parent has from half of a level's `most` children up to all of them, or now and then none.
fn uniform_sample(edit rng: random.Rng, name: Str, levels: [(Str, Int)]) -> Sample {
  grown = grow_tree(name, levels.map(((level, _)) => level), (level, parent) => {
    (_, most) = levels[level]
    count = if parent == "" {
      most
    } else if rng.chance(0.05) {
      0
    } else {
      rng.between(most / 2, most)
    }

    List.filled_by(count, child => "{parent}.{child}")
  })

  // Most records are fully coded, and some stop at any level.
  codes = grown.leaves + grown.parents
  positions = List.filled_by(codes.size, at => u16(at))
  Sample { tree: grown.tree, codes, draws: positions[..grown.leaves.size].repeat(3) + positions }
}

// Returns the finest table, and the fingerprint of the records that went into it.
fn tally_records(layout: Layout, samples: [Sample], count: Int, as_text: Bool) -> (Table, u64) {
  codebook = Codebook(layout, samples)
  var rng = random.new(2), tally = Tally(layout), expected: u64 = 0, spent = 0s
  for done in 0..count by 10_000 {
    rows = List.filled_by(min(10_000, count - done), _ => Row {
      place: samples[0].draws[rng.below(samples[0].draws.size)],
      industry: samples[1].draws[rng.below(samples[1].draws.size)],
      age: samples[2].draws[rng.below(samples[2].draws.size)],
      amount: rng.between(-1000, 100_000),
    })

    start = Clock.monotonic()
    for row in rows {
      key = if as_text {
        layout.key([
          samples[0].codes[row.place][..],
          samples[1].codes[row.industry],
          samples[2].codes[row.age],
        ])
      } else {
        codebook.key(row)
      }

      tally.add(key, row.amount)
      expected = expected +% fingerprint(key, 1, row.amount)
    }

    spent += Clock.monotonic() - start
  }

  start = Clock.monotonic()
  finest = tally.finish()
  spent += Clock.monotonic() - start
  how = if as_text { "as text" } else { "looked up beforehand" }
  Console.print("{count} records, codes {how}: {finest.cells.size} cells in {spent.ms()} ms")
  (finest, expected)
}

fn main() -> u8 {
  count = (Env.args().first()?.to_int()) else 50_000_000
  var rng = random.new(1)
  samples = [
    uniform_sample(edit rng, "place", [("region", 6), ("province", 7), ("district", 18)]),
    uniform_sample(edit rng, "industry", [
      ("sector", 21),
      ("division", 6),
      ("group", 4),
      ("trade", 3),
    ]),
    uniform_sample(edit rng, "age", [("band", 20), ("year", 5)]),
  ]

  layout = Layout(samples.map(each => each.tree))
  Console.print("{layout.bits} bits")
  from_text = tally_records(layout, samples, count, true).1
  (finest, expected) = tally_records(layout, samples, count, false)
  if from_text != expected or fingerprint_at(finest.cells, finest.grain) != expected {
    Log.line("the finest table doesn't match the records")
    return 1
  }

  var cube = Cube(finest)
  source = cube.table(layout.finest())
  var start = Clock.monotonic()
  tables = cube.tables(layout.grains())
  cell_count = tables.sum(each => each.cells.size)
  Console.print("{tables.size} tables: {cell_count} cells in {(Clock.monotonic() - start).ms()} ms")
  if not parallel.map(tables, each => is_right(each, source)).all(ok => ok) {
    Log.line("a table doesn't match the finest one")
    return 1
  }

  start = Clock.monotonic()
  for each in tables {
    if source.coarsened(each.grain).cells != each.cells {
      Log.line("a table differs when it's built straight from the finest one")
      return 1
    }
  }

  Console.print("each again, straight from the finest: {(Clock.monotonic() - start).ms()} ms")
  0
}
