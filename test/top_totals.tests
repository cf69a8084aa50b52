import nested { Cube, Grain, Layout, Release }
import ./made_up { cube_of, drawn_records, even_layout }

// With the first classification's last level as the headline, if one is wanted.
fn released(trees: [List<Int>], records: [List<Int>], has_headline: Bool = false) -> Outcome {
  layout = even_layout(trees)
  var cube = cube_of(layout, records)
  release = if has_headline {
    cube.release_with_headline(layout.finest(), 3, layout.grain([("0", "{trees[0].size}")]))
  } else {
    cube.release(layout.finest(), 3)
  }

  Outcome {
    lines: release.lines.size,
    small: release.lines.count(line => cube.table(line.grain).total(line.key).records < 3),
    top_totals: List.filled_by(trees.size, at => {
      first_level = layout.grain([("{at}", "1")])
      Int(release.lines.count(line => line.grain == first_level and line.total is not none))
    }),
  }
}

// `top_totals` counts those that are shown, for each classification.
data Outcome { lines: Int, small: Int, top_totals: List<Int> }

test "a sparse release by district and trade shows every region's and sector's total" {
  set_time_limit(120s)
  records = drawn_records([200, 180], 3000)
  expect records[0] == [71, 114]
  expect released([[4, 5, 10], [5, 4, 3, 3]], records, each(false, true))
    == Outcome { lines: 13_698, small: 10_292, top_totals: [4, 5] }
}

test "a small total of records with no place costs one region's total, and no sector's" {
  set_time_limit(120s)
  records = drawn_records([200, 180], 3000) + [[-1, 0]]
  expect released([[4, 5, 10], [5, 4, 3, 3]], records).top_totals == [3, 5]
}

test "a sparse release of three classifications shows every top total" {
  set_time_limit(120s)
  expect released([[4, 10], [5, 4, 3], [5]], drawn_records([40, 60, 5], 1000), each(false, true))
    == Outcome { lines: 6307, small: 4644, top_totals: [4, 5, 5] }
}

test "a nearly full release of nine classifications shows every top total" {
  set_time_limit(120s)
  var records = List<List<Int>>()
  for cell in 0..511 {
    records.grow_by(
      if cell == 510 { 1 } else { 100 },
      List.filled_by(9, at => (cell >> (8 - at)) & 1),
    )
  }

  outcome = released(List.filled(9, [2]), records)
  expect outcome.lines == 19_682 and outcome.top_totals == List.filled(9, 2)
}

// Each place has two sectors, and shares one with the next. The first place's second cell is small.
fn chain(length: Int) -> List<List<Int>> {
  var records = List<List<Int>>()
  for place in 0..length {
    records.grow_by(5, [place, place])
    if place + 1 < length {
      records.grow_by(if place == 0 { 1 } else { 5 }, [place, place + 1])
    }
  }

  records
}

test "a cycle that's too long for the search still keeps every top total shown" {
  set_time_limit(120s)
  ring = chain(300) + List.filled(5, [299, 0])
  expect released([[300], [300]], ring).top_totals == [300, 300]
  expect released([[300], [300]], chain(300)).top_totals.sum() == 598
}

test "a very sparse release of three large classifications shows every top total that isn't small" {
  set_time_limit(120s)
  records = drawn_records([100, 100, 100], 1000)
  expect released([[100], [100], [100]], records).top_totals == List.filled_by(3, at => {
    Int(records.group_by(record => record[at]).count((_, own) => own.size >= 3))
  })
}

test "a release is still made when its top totals are too hard to solve for" {
  set_time_limit(120s)
  expect released(List.filled(4, [50]), drawn_records([50, 50, 50, 50], 300)).lines == 3404
}
