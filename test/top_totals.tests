// Which top totals large, sparse releases show, and how much they hide.
import ./made_up { drawn_records, even_release }

test "a sparse release by district and trade shows every region's and sector's total" {
  set_time_limit(120s)
  records = drawn_records([200, 180], 3000)
  expect records[0] == [71, 114]
  (has_headline, hidden, shown_records) = each((false, 11_162, 41_012), (true, 11_224, 37_641))
  outcome = even_release([[4, 5, 10], [5, 4, 3, 3]], records, has_headline)
  expect outcome.lines == 13_698 and outcome.small == 10_292 and outcome.top_totals == [4, 5]
  expect outcome.hidden() == hidden and outcome.shown_records == shown_records
}

test "a small total of records with no place costs one region's total, and no sector's" {
  set_time_limit(120s)
  records = drawn_records([200, 180], 3000) + [[-1, 0]]
  expect even_release([[4, 5, 10], [5, 4, 3, 3]], records).top_totals == [3, 5]
}

test "a sparse release of three classifications shows every top total" {
  set_time_limit(120s)
  (has_headline, hidden, shown_records) = each((false, 5606, 12_494), (true, 5639, 11_555))
  outcome = even_release([[4, 10], [5, 4, 3], [5]], drawn_records([40, 60, 5], 1000), has_headline)
  expect outcome.lines == 6307 and outcome.small == 4644 and outcome.top_totals == [4, 5, 5]
  expect outcome.hidden() == hidden and outcome.shown_records == shown_records
}

test "a nearly full release of nine classifications shows every top total" {
  set_time_limit(120s)
  var records = List<List<Int>>()
  for cell in 0..511 {
    records.grow_by(
      if cell == 510 { 1 } else { 100 },
      List.filled_by(9, at => (cell >> (8 - at)) & 1),
    )
  }

  outcome = even_release(List.filled(9, [2]), records)
  expect outcome.lines == 19_682 and outcome.top_totals == List.filled(9, 2)
}

// Each place has two sectors, and shares one with the next. The first place's second cell is small.
fn staircase(length: Int) -> List<List<Int>> {
  var records = List<List<Int>>()
  for place in 0..length {
    records.grow_by(5, [place, place])
    if place + 1 < length {
      records.grow_by(if place == 0 { 1 } else { 5 }, [place, place + 1])
    }
  }

  records
}

test "a cycle that's too long for the search still keeps every top total shown" {
  set_time_limit(120s)
  ring = staircase(300) + List.filled(5, [299, 0])
  expect even_release([[300], [300]], ring).top_totals == [300, 300]
  expect even_release([[300], [300]], staircase(300)).top_totals.sum() == 598
}

test "a very sparse release of three large classifications shows every top total that isn't small" {
  set_time_limit(120s)
  records = drawn_records([100, 100, 100], 1000)
  expect even_release([[100], [100], [100]], records).top_totals == List.filled_by(3, at => {
    Int(records.group_by(record => record[at]).count((_, own) => own.size >= 3))
  })
}

test "a release is still made when its top totals are too hard to solve for" {
  set_time_limit(120s)
  outcome = even_release(List.filled(4, [50]), drawn_records([50, 50, 50, 50], 300))
  expect outcome.lines == 3404 and outcome.hidden() == 3336 and outcome.shown_records == 704
}
