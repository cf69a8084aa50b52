import nested { Cube, Grain, Layout, Release }
import ./made_up { cube_of, drawn_records, even_layout }

// With the first classification's last level as the headline, if one is wanted.
fn released(trees: [List<Int>], records: [List<Int>], has_headline: Bool = false) -> Outcome {
  layout = even_layout(trees)
  var cube = cube_of(layout, records)
  release = if has_headline {
    cube.release_with_headline(layout.finest(), 3, layout.grain([("0", "{trees[0].size}")]))
  } else {
    cube.release(layout.finest(), 3)
  }

  Outcome {
    lines: release.lines.size,
    small: release.lines.count(line => cube.table(line.grain).total(line.key).records < 3),
    top_totals: List.filled_by(trees.size, at => {
      first_level = layout.grain([("{at}", "1")])
      Int(release.lines.count(line => line.grain == first_level and line.total is not none))
    }),
  }
}

// `top_totals` counts those that are shown, for each classification.
data Outcome { lines: Int, small: Int, top_totals: List<Int> }

test "a sparse release by district and trade shows every region's and sector's total" {
  set_time_limit(120s)
  records = drawn_records([200, 180], 3000)
  expect records[0] == [71, 114]
  expect released([[4, 5, 10], [5, 4, 3, 3]], records, each(false, true))
    == Outcome { lines: 13_698, small: 10_292, top_totals: [4, 5] }
}

test "a small total of records with no place costs one region's total, and no sector's" {
  set_time_limit(120s)
  records = drawn_records([200, 180], 3000) + [[-1, 0]]
  expect released([[4, 5, 10], [5, 4, 3, 3]], records).top_totals == [3, 5]
}

test "a sparse release of three classifications shows every top total" {
  set_time_limit(120s)
  expect released([[4, 10], [5, 4, 3], [5]], drawn_records([40, 60, 5], 1000), each(false, true))
    == Outcome { lines: 6307, small: 4644, top_totals: [4, 5, 5] }
}

test "a nearly full release of nine classifications shows every top total" {
  set_time_limit(120s)
  var records = List<List<Int>>()
  for cell in 0..511 {
    records.grow_by(
      if cell == 510 { 1 } else { 100 },
      List.filled_by(9, at => (cell >> (8 - at)) & 1),
    )
  }

  outcome = released(List.filled(9, [2]), records)
  expect outcome.lines == 19_682 and outcome.top_totals == List.filled(9, 2)
}
