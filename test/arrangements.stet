// Checks that a release takes about as long however its classifications are arranged.
import ./made_up { drawn_records, records_by_sex, skewed_records }
import ./pace { Job }

// Moves the first classification to each other place.
fn check_orders(job: Job) {
  for place in 1..job.trees.size {
    var order = List.filled_by(job.trees.size - 1, at => Int(at + 1))
    order.insert(place, 0)
    if not job.reordered(order).keeps_pace_with(job) { panic("one order is much slower") }
  }
}

// Puts the first classification's categories in provinces of 200.
fn check_grouping(job: Job) {
  var grouped = Job { ..job, name: "the same in provinces" }
  grouped.trees[0] = [job.trees[0][0] / 200, 200]
  if not job.keeps_pace_with(grouped) { panic("it's much slower ungrouped") }
}

fn main() {
  sparse = Job {
    name: "drawn districts by two classifications, with most cells empty",
    trees: [[1000], [6], [6]],
    records: drawn_records([1000, 6, 6], 20_000),
  }

  dense = Job {
    name: "drawn areas by two small classifications",
    trees: [[10_000], [3], [2]],
    records: drawn_records([10_000, 3, 2], 200_000),
  }

  by_sex = Job { name: "area by sex", trees: [[25_000], [2]], records: records_by_sex(25_000) }
  for job in [sparse, dense, by_sex] {
    check_grouping(job)
    check_orders(job)
  }

  check_grouping(Job {
    name: "1,000 districts by sector and age band",
    trees: [[1000], [20], [20]],
    records: skewed_records([1000, 20, 20], 250_000),
  })

  check_orders(Job {
    name: "drawn areas in provinces by sex",
    trees: [[5, 10_000], [2]],
    records: drawn_records([50_000, 2], 300_000),
  })

  check_orders(Job {
    name: "more areas",
    trees: [[100_000], [2]],
    records: records_by_sex(100_000),
  })
}
