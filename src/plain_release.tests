// What a release should be, worked out from codes and trees without looking at a key.
import random
import ./cells { Total }
import ./grid { Grid, LineId }
import ./keys { Grain }
import ./listing { listing }
import ./plain { any_amount }
import ./samples { Shape, Tree, any_codes, any_trees, grain_at, layout_of, strs }
import ./shifts { Shift }
import ./tables { Table }
import ./tally { Tally }

// Some records, each with its codes and its amount, and how many levels of each tree to release and
// to keep in any headline.
pub data Request {
  trees: List<Tree>,
  depths: List<Int>,
  records: List<(List<Text>, Int)>,
  headline_depths: List<Int>? = none,
}

pub fn any_request(edit rng: random.Rng, shape: Shape) -> Request {
  trees = any_trees(edit rng, shape)
  var depths = List<Int>(), table_count = 1
  for tree in trees {
    // A record is in a line of each table, so their number is kept to what the model can list.
    depth = min(max(rng.below(tree.depth + 1), rng.below(tree.depth + 1)), 36 / table_count - 1)
    depths.push(depth)
    table_count *= depth + 1
  }

  records = List.filled_by(rng.below(50), _ => (any_codes(edit rng, trees), any_amount(edit rng)))
  Request { trees, depths, records }
}

// Two to four small trees, with records in many of the cells, so that subtotals can stay shown.
pub fn any_dense_request(edit rng: random.Rng) -> Request {
  count = rng.between(2, 4)
  leaves = List.filled_by([5, 3, 2][count - 2], at => "{at}")
  trees = List.filled_by(count, at => {
    groups: List<Text> = if rng.chance(0.3) { ["a", "b"] } else { [] }
    var parents = Map<Text, Text>()
    for group in groups { parents[group] = "" }
    for leaf in leaves { parents[leaf] = rng.choice(groups) else "" }
    Tree { name: "{at}", depth: if groups.is_empty() { 1 } else { 2 }, parents }
  })

  records = List.filled_by(rng.between(20, 80), _ => {
    (trees.map(_ => leaves[rng.below(leaves.size)]), any_amount(edit rng))
  })

  Request { depths: trees.map(tree => Int(tree.depth)), trees, records }
}

// Two to five trees with records in few of the cells, so that many small lines follow from the top
// totals, or nearly do. Some records aren't coded, or only partly.
pub fn any_sparse_request(edit rng: random.Rng) -> Request {
  count = rng.between(2, 5)
  trees = List.filled_by(count, at => {
    var parents = Map<Text, Text>(), depth: Size = 1
    if at < 2 and rng.chance(0.4) { depth = 2 }
    for category in 0..rng.between(2, 24 / count) {
      parents["{category}"] = ""
      for child in 0..rng.below(3) * (depth - 1) { parents["{category}.{child}"] = "{category}" }
    }

    Tree { name: "{at}", depth, parents }
  })

  var records = List<(List<Text>, Int)>()
  for _ in 0..rng.between(5, 30) {
    records.grow_by(rng.between(1, 4), (any_codes(edit rng, trees), any_amount(edit rng)))
  }

  Request { depths: trees.map(tree => Int(tree.depth)), trees, records }
}

pub fn Request.finest(self) -> Table {
  layout = layout_of(@trees)
  var tally = Tally(layout)
  for (codes, amount) in @records { tally.add(layout.key(strs(codes)), amount) }
  tally.finish()
}

pub fn Request.grain(self) -> Grain { grain_at(layout_of(@trees), @depths) }

pub fn Request.headline(self) -> Grain? { grain_at(layout_of(@trees), try @headline_depths) }

// The same request with a headline, which in each tree is at the release's level or above.
pub fn Request.with_any_headline(self, edit rng: random.Rng) -> Request {
  Request { ..self, headline_depths: @depths.map(depth => rng.below(depth + 1)) }
}

// The lines of the headline's table and of every coarser one.
pub fn Request.headline_lines(self) -> List<PlainLine> {
  Request { ..self, depths: @headline_depths else return [] }.lines()
}

// `records` has the positions of the request's records that are in the line.
pub data PlainLine { labels: List<Text>, records: List<Int>, total: Total }

pub fn Request.lines(self) -> List<PlainLine> {
  var members = Map<List<Text>, List<Int>>()
  for record, (codes, _) in @records {
    var lines: List<List<Text>> = [[]]
    for at, tree in @trees {
      labels = labels_over(tree, codes[at], @depths[at])
      lines = lines.flat_map(line => labels.map(label => line + [label]))
    }

    for line in lines { members.get_or_insert(line, []).push(record) }
  }

  orders = @trees.map(tree => labels_from(tree, ""))
  members.keys()
    .sorted_by(labels => List.filled_by(labels.size, at => {
      orders[at].find(labels[at]) else panic("the tree has the label")
    }))
    .map(labels => {
      records = members[labels]
      amount = records.sum(at => i128(@records[at].1))
      PlainLine { labels, records, total: Total { records: records.size, amount } }
    })
}

// The labels that a code has in the tables down to this depth.
fn labels_over(tree: Tree, code: Str, depth: Int) -> List<Text> {
  var labels: List<Text> = ["all"]
  for level in 1..=depth {
    own = tree.ancestor(code, level)
    if own != tree.ancestor(code, level - 1) {
      labels.push(own)
    } else if tree.parents.values().has(own) {
      labels.push_unique("{own} unspecified".trim())
    }
  }

  labels
}

// A category, its unspecified share, and then each child's labels.
fn labels_from(tree: Tree, code: Str) -> List<Text> {
  var labels: List<Text> = [if code == "" { "all" } else { code }, "{code} unspecified".trim()]
  for child, parent in tree.parents {
    if parent == code { labels.append(labels_from(tree, child)) }
  }

  labels
}

// The grid's lines are in the same order as `lines` gives them.
pub fn Request.grid(self) -> Grid {
  source = @finest().coarsened(@grain())
  Grid(source.layout, listing(source).map(entry => entry.count()), @headline())
}

// Whether each line changes by what the cells that share its records do, and the target does
// change.
pub fn is_shift_of(shift: Shift, target: LineId, grid: Grid, lines: [PlainLine]) -> Bool {
  var changes = List.filled(lines.size, 0)
  for (id, by) in shift.changes { changes[Int(id)] += by }
  cells = shift.changes.filter(((id, _)) => grid.line(id).is_cell())
  changes[Int(target)] != 0
    and changes == lines.map(line => {
      cells.sum(((id, by)) => if line.records.has(lines[Int(id)].records[0]) { Int(by) } else { 0 })
    })
}

pub fn changes_any_of(shift: Shift, some_lines: [PlainLine], lines: [PlainLine]) -> Bool {
  shift.changes.any(((id, _)) => some_lines.has(lines[Int(id)]))
}

// A reader's arithmetic is done modulo this prime, so that fractions need no special care.
const prime = 2_147_483_647

// The labels of the small lines that are some combination of the shown ones, with each record's
// amount as an unknown.
pub fn Request.exposed(self, is_shown: [Bool], threshold: Int) -> List<List<Text>> {
  exposed_among(@lines(), is_shown, threshold)
}

pub fn exposed_among(lines: [PlainLine], is_shown: [Bool], threshold: Int) -> List<List<Text>> {
  record_count = lines.first()?.records.size else 0
  var basis = List<List<Int>>()
  for at, line in lines {
    if not is_shown[at] { continue }
    rest = remainder(line, basis, record_count)
    if rest.any(value => value != 0) { basis.push(rest) }
  }

  lines
    .filter(line => line.total.records < threshold)
    .filter(line => remainder(line, basis, record_count).all(value => value == 0))
    .map(line => line.labels)
}

// The line keeps the first level of one classification, and totals over the others.
pub fn Request.is_top_total(self, line: PlainLine) -> Bool {
  at = line.labels.find_where(label => label != "all") else return false
  line.labels.count(label => label != "all") == 1
    and (line.labels[at] == "unspecified" or @trees[at].parents.get(line.labels[at]) == "")
}

// The labels of the hidden top totals that could each be shown, along with the grand total, the
// headline and the top totals that are shown, and give no small line away.
pub fn Request.needlessly_hidden(self, is_shown: [Bool], threshold: Int) -> List<List<Text>> {
  (lines, headline) = (@lines(), @headline_lines())
  known = List.filled_by(lines.size, at => {
    is_shown[at] and (at == 0 or @is_top_total(lines[at]) or headline.has(lines[at]))
  })

  var found = List<List<Text>>()
  for at, line in lines {
    if is_shown[at] or line.total.records < threshold or not @is_top_total(line) { continue }
    with_it = List.filled_by(lines.size, other => known[other] or other == at)
    if exposed_among(lines, with_it, threshold).is_empty() { found.push(line.labels) }
  }

  found
}

// What's left of a multiple of the line, once each row's first unknown has been eliminated.
fn remainder(line: PlainLine, basis: [List<Int>], record_count: Size) -> List<Int> {
  var rest = List.filled(record_count, 0)
  for record in line.records { rest[record] = 1 }
  for row in basis {
    first = row.find_where(value => value != 0) else panic("no row is all zeros")
    factor = rest[first]
    if factor == 0 { continue }
    for at, value in row {
      rest[at] = (rest[at] * row[first] - value * factor).floor_mod(prime)
    }
  }

  rest
}
