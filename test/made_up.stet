// Made-up records in even trees, for the tests of large releases. Every amount is 10.
import nested { Classification, Cube, Key, Layout, Tally }
import random
import ./releasing { Outcome, checked_release }
import ./sampling { grow_tree }

// A tree of [4, 5] has 4 categories at its first level, each with 5 children. Its levels are named
// "1", "2" and so on, and the codes at its last level are "0", "1" and so on, in order.
fn even_tree(name: Str, sizes: [Int]) -> Classification {
  names = List.filled_by(sizes.size, at => "{at + 1}")
  var counts = List.filled(sizes.size, 0)
  grown = grow_tree(name, List.filled_by(names.size, at => names[at][..]), (level, _) => {
    prefix: Text = if level == sizes.size - 1 { "" } else { "{level + 1}." }
    first = counts[level]
    counts[level] += sizes[level]
    List.filled_by(sizes[level], child => "{prefix}{first + child}")
  })

  grown.tree
}

// The classifications are named "0", "1" and so on.
pub fn even_layout(trees: [List<Int>]) -> Layout {
  Layout(List.filled_by(trees.size, at => even_tree("{at}", trees[at])))
}

// A record is the number of a last-level category in each tree. One of -1 isn't coded.
pub fn even_cube(layout: Layout, records: [List<Int>]) -> Cube {
  var tally = Tally(layout)
  for record in records {
    var key = Key.blank()
    for at, number in record {
      if number >= 0 { key = key.coded(layout.code("{at}", "{number}")) }
    }

    tally.add(key, 10)
  }

  Cube(tally.finish())
}

// Releases the finest table, with the first classification's last level as the headline if one is
// wanted.
pub fn even_release(
  trees: [List<Int>],
  records: [List<Int>],
  has_headline: Bool = false,
) -> Outcome {
  layout = even_layout(trees)
  var cube = even_cube(layout, records)
  headline = if has_headline { layout.grain([("0", "{trees[0].size}")]) } else { none }
  top_grains = List.filled_by(trees.size, at => layout.grain([("{at}", "1")]))
  checked_release(edit cube, layout.finest(), headline, top_grains)
}

// Each record takes a draw for each classification in turn, mod the size of its last level.
pub fn drawn_records(sizes: [Int], count: Size) -> List<List<Int>> {
  var x = 1
  List.filled_by(count, _ => sizes.map(size => {
    x = x * 48271 % 2147483647
    x % size
  }))
}

// The nth of each classification's categories has the weight 1 / n^0.8.
pub fn skewed_records(sizes: [Int], count: Size) -> List<List<Int>> {
  var rng = random.new(1)
  running_totals = sizes.map(size => {
    var totals = List<F64>()
    for n in 1..=size { totals.push((totals.last() else 0.0) + F64(n).pow(-0.8)) }
    totals
  })

  List.filled_by(count, _ => running_totals.map(totals => {
    drawn = rng.float() * totals[totals.size - 1]
    Int(totals.partition_point(total => total < drawn))
  }))
}

// By area and sex. The sexes have 1 and 5 records, then 5 and 1, then 5 and 5, and so on around.
pub fn records_by_sex(areas: Size) -> List<List<Int>> {
  var records = List<List<Int>>()
  for area in 0..areas {
    for sex in 0..2 {
      records.grow_by(if area % 3 == sex { 1 } else { 5 }, [area, sex])
    }
  }

  records
}
