// A made-up census, in which a few large districts and trades hold much of the total. Records are
// made a block at a time, off the clock, so the times and the memory are the package's own.
import nested { Grain, Layout, Table, Tally }
import random
import ./sampling { Codebook, Row, Sample, grow_tree }

pub const full_count = 50_000_000
pub const block_size = 4096
const draw_count = 1 << 16

// Place, industry and age.
pub fn census_samples() -> List<Sample> {
  var rng = random.new(1)
  [
    skewed_sample(edit rng, "place", 1.15, [
      Level { name: "region", least: 12, most: 12, digits: 2 },
      Level { name: "province", least: 4, most: 20, digits: 2 },
      Level { name: "district", least: 10, most: 62, skew: 2, digits: 2 },
    ]),
    skewed_sample(edit rng, "industry", 1.15, [
      Level { name: "sector", least: 21, most: 21, digits: 2 },
      Level { name: "division", least: 1, most: 9, digits: 1 },
      Level { name: "group", least: 1, most: 7, skew: 2, digits: 1 },
      Level { name: "trade", least: 1, most: 8, skew: 3, digits: 1 },
    ]),
    skewed_sample(edit rng, "age", 0.2, [
      Level { name: "band", least: 20, most: 20, digits: 2 },
      Level { name: "year", least: 5, most: 5, digits: 1 },
    ]),
  ]
}

// The grains of the top totals.
pub fn top_grains(layout: Layout) -> List<Grain> {
  [("place", "region"), ("industry", "sector"), ("age", "band")].map(level => layout.grain([level]))
}

// A parent has from `least` to `most` children, and a higher `skew` makes large families rarer.
// Each child adds `digits` to its parent's code.
data Level { name: Str, least: Int, most: Int, skew: Int = 1, digits: Int }

// The nth most common leaf has a share of 1 / n^falloff. Each code's draws are side by side.
fn skewed_sample(edit rng: random.Rng, name: Str, falloff: F64, levels: [Level]) -> Sample {
  grown = grow_tree(name, levels.map(level => level.name), (at, parent) => {
    level = levels[at]
    spread = rng.float().powi(level.skew) * F64(level.most - level.least + 1)
    if level.least < level.most and rng.chance(0.03) { return [] }
    count = level.least + spread.floor().to_int_clamped(0, level.most)
    List.filled_by(count, child => "{parent}{(child + 1).zero_pad(level.digits)}")
  })

  Console.print("{name}: {grown.leaves.size} leaves, in {grown.tree.bits()} bits")
  var leaves = copy grown.leaves, parents = copy grown.parents
  parents.dedup()
  rng.shuffle(edit leaves)
  weights = List.filled_by(leaves.size, at => F64(at + 1).pow(-falloff))
  scale = 0.9 / weights.sum()

  // One code in ten stops above the last level, or is blank, as the first parent is.
  var shares = weights.map(weight => weight * scale)
  shares.push(0.03)
  shares.grow_by(parents.size - 1, 0.07 / F64(parents.size - 1))
  var draws = List<u16>(), so_far = 0.0
  for at, share in shares {
    so_far += share * F64(draw_count)
    draws.grow_to(so_far.round().to_int_clamped(0, draw_count), u16(at))
  }

  Sample { tree: grown.tree, codes: leaves + parents, draws }
}

// Reorders the numbers that have so many bits.
pub fn scrambled(number: Int, bits: Int) -> Int {
  var word = u64(number)
  for _ in 0..3 {
    word = ((word +% 1) *% 0x9e37_79b9_7f4a_7c15) & ((u64(1) << bits) - 1)
    word ^= word >> (bits / 2 + 1)
  }

  Int(word)
}

// The records are numbered district by district.
pub fn row(samples: [Sample], number: Int, count: Int) -> Row {
  noise = scrambled(number, 62)
  Row {
    place: samples[0].draws[number * draw_count / count],
    industry: samples[1].draws[noise % draw_count],
    age: samples[2].draws[(noise >> 16) % draw_count],
    amount: (noise >> 32) % 1_000_000,
  }
}

pub fn timed<R: Owned, E>(edit spent: Duration, work: fn() -> R fails E) -> R fails E {
  start = Clock.monotonic()
  answer = work()
  spent += Clock.monotonic() - start
  answer
}

pub fn tally_by_district(
  layout: Layout,
  samples: [Sample],
  count: Int,
  edit spent: Duration,
) -> Table {
  codebook = timed(edit spent, () => Codebook(layout, samples))
  var tally = timed(edit spent, () => Tally(layout))
  for start in 0..count by block_size {
    rows = List.filled_by(min(block_size, count - start), at => row(samples, start + at, count))
    timed(edit spent, () => {
      for each in rows { tally.add(codebook.key(each), each.amount) }
    })
  }

  start = Clock.monotonic()
  finest = tally.finish()
  spent += Clock.monotonic() - start
  finest
}
