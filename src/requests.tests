// Generates requests for a release, and turns one into the package's own tables and grains.
import random
import ./keys { Grain }
import ./plain { any_amount }
import ./plain_release { Request }
import ./samples { Shape, Tree, any_codes, any_trees, grain_at, layout_of, strs }
import ./tables { Table }
import ./tally { Tally }

pub fn any_request(edit rng: random.Rng, shape: Shape) -> Request {
  trees = any_trees(edit rng, shape)
  var depths = List<Int>(), table_count = 1
  for tree in trees {
    // A record is in a line of each table, so their number is kept to what the model can list.
    depth = min(max(rng.below(tree.depth + 1), rng.below(tree.depth + 1)), 36 / table_count - 1)
    depths.push(depth)
    table_count *= depth + 1
  }

  records = List.filled_by(rng.below(50), _ => (any_codes(edit rng, trees), any_amount(edit rng)))
  Request { trees, depths, records }
}

// Two to four small trees, with records in many of the cells, so that subtotals can stay shown.
pub fn any_dense_request(edit rng: random.Rng) -> Request {
  count = rng.between(2, 4)
  leaves = List.filled_by([5, 3, 2][count - 2], at => "{at}")
  trees = List.filled_by(count, at => {
    groups: List<Text> = if rng.chance(0.3) { ["a", "b"] } else { [] }
    var parents = Map<Text, Text>()
    for group in groups { parents[group] = "" }
    for leaf in leaves { parents[leaf] = rng.choice(groups) else "" }
    Tree { name: "{at}", depth: if groups.is_empty() { 1 } else { 2 }, parents }
  })

  records = List.filled_by(rng.between(20, 80), _ => {
    (trees.map(_ => leaves[rng.below(leaves.size)]), any_amount(edit rng))
  })

  Request { depths: trees.map(tree => Int(tree.depth)), trees, records }
}

// Two to five trees with records in few of the cells, so that many small lines follow from the top
// totals, or nearly do. Some records aren't coded, or only partly.
pub fn any_sparse_request(edit rng: random.Rng) -> Request {
  count = rng.between(2, 5)
  trees = List.filled_by(count, at => {
    var parents = Map<Text, Text>(), depth: Size = 1
    if at < 2 and rng.chance(0.4) { depth = 2 }
    for category in 0..rng.between(2, 24 / count) {
      parents["{category}"] = ""
      for child in 0..rng.below(3) * (depth - 1) { parents["{category}.{child}"] = "{category}" }
    }

    Tree { name: "{at}", depth, parents }
  })

  var records = List<(List<Text>, Int)>()
  for _ in 0..rng.between(5, 30) {
    records.grow_by(rng.between(1, 4), (any_codes(edit rng, trees), any_amount(edit rng)))
  }

  Request { depths: trees.map(tree => Int(tree.depth)), trees, records }
}

// The same request with a headline, which in each tree is at the release's level or above.
pub fn with_any_headline(edit rng: random.Rng, request: Request) -> Request {
  Request { ..request, headline_depths: request.depths.map(depth => rng.below(depth + 1)) }
}

// The same request with a headline, and with just enough records repeated that no line of the
// headline is small.
pub fn with_large_headline(edit rng: random.Rng, given: Request, threshold: Int) -> Request {
  var request = with_any_headline(edit rng, given)
  while request.headline_lines().min_by(line => line.total.records) is some(least)
      and least.total.records < threshold {
    request.records.push(request.records[least.records[0]])
  }

  request
}

pub fn finest_of(request: Request) -> Table {
  layout = layout_of(request.trees)
  var tally = Tally(layout)
  for (codes, amount) in request.records { tally.add(layout.key(strs(codes)), amount) }
  tally.finish()
}

pub fn grain_of(request: Request) -> Grain { grain_at(layout_of(request.trees), request.depths) }

pub fn headline_of(request: Request) -> Grain? {
  grain_at(layout_of(request.trees), try request.headline_depths)
}

// The table that's to be released.
pub fn source_of(request: Request) -> Table { finest_of(request).coarsened(grain_of(request)) }
