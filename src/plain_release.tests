// What a release should be, worked out from codes and trees without looking at a key.
import ./cells { Total }
import ./plain_reader { Reader }
import ./samples { Tree }

// Some records, each with its codes and its amount, and how many levels of each tree to release and
// to keep in any headline.
pub data Request {
  trees: List<Tree>,
  depths: List<Int>,
  records: List<(List<Text>, Int)>,
  headline_depths: List<Int>? = none,
}

// The lines of the headline's table and of every coarser one.
pub fn Request.headline_lines(self) -> List<PlainLine> {
  Request { ..self, depths: @headline_depths else return [] }.lines()
}

// `records` has the positions of the request's records that are in the line.
pub data PlainLine { labels: List<Text>, records: List<Int>, total: Total }

pub fn Request.lines(self) -> List<PlainLine> {
  var members = Map<List<Text>, List<Int>>()
  for record, (codes, _) in @records {
    var lines: List<List<Text>> = [[]]
    for at, tree in @trees {
      labels = labels_over(tree, codes[at], @depths[at])
      lines = lines.flat_map(line => labels.map(label => line + [label]))
    }

    for line in lines { members.get_or_insert(line, []).push(record) }
  }

  orders = @trees.map(tree => labels_from(tree, ""))
  members.keys()
    .sorted_by(labels => List.filled_by(labels.size, at => {
      orders[at].find(labels[at]) else panic("the tree has the label")
    }))
    .map(labels => {
      records = members[labels]
      amount = records.sum(at => i128(@records[at].1))
      PlainLine { labels, records, total: Total { records: records.size, amount } }
    })
}

// The labels that a code has in the tables down to this depth.
fn labels_over(tree: Tree, code: Str, depth: Int) -> List<Text> {
  var labels: List<Text> = ["all"]
  for level in 1..=depth {
    own = tree.ancestor(code, level)
    if own != tree.ancestor(code, level - 1) {
      labels.push(own)
    } else if tree.parents.values().has(own) {
      labels.push_unique("{own} unspecified".trim())
    }
  }

  labels
}

// A category, its unspecified share, and then each child's labels.
fn labels_from(tree: Tree, code: Str) -> List<Text> {
  var labels: List<Text> = [if code == "" { "all" } else { code }, "{code} unspecified".trim()]
  for child, parent in tree.parents {
    if parent == code { labels.append(labels_from(tree, child)) }
  }

  labels
}

// The labels of the small lines that are some combination of the shown ones, with each record's
// amount as an unknown.
pub fn Request.exposed(self, is_shown: [Bool], threshold: Int) -> List<List<Text>> {
  @exposed_among(@lines(), is_shown, threshold)
}

fn Request.exposed_among(
  self,
  lines: [PlainLine],
  is_shown: [Bool],
  threshold: Int,
) -> List<List<Text>> {
  var reader = Reader(@records.size)
  for at, line in lines {
    if is_shown[at] { reader.learn(line.records) }
  }

  lines
    .filter(line => line.total.records < threshold and reader.can_work_out(line.records))
    .map(line => line.labels)
}

// The line keeps the first level of one classification, and totals over the others.
fn Request.is_top_total(self, line: PlainLine) -> Bool {
  at = line.labels.find_where(label => label != "all") else return false
  line.labels.count(label => label != "all") == 1
    and (line.labels[at] == "unspecified" or @trees[at].parents.get(line.labels[at]) == "")
}

// The labels of the hidden top totals that could each be shown, along with the grand total, the
// headline and the top totals that are shown, and give no small line away.
pub fn Request.needlessly_hidden(self, is_shown: [Bool], threshold: Int) -> List<List<Text>> {
  (lines, headline) = (@lines(), @headline_lines())
  known = List.filled_by(lines.size, at => {
    is_shown[at] and (at == 0 or @is_top_total(lines[at]) or headline.has(lines[at]))
  })

  var found = List<List<Text>>()
  for at, line in lines {
    if is_shown[at] or line.total.records < threshold or not @is_top_total(line) { continue }
    with_it = List.filled_by(lines.size, other => known[other] or other == at)
    if @exposed_among(lines, with_it, threshold).is_empty() { found.push(line.labels) }
  }

  found
}
