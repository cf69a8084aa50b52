// What the scripts share for making up trees, and records that are coded in them.
import nested { Classification, Code, Key, Layout }

// `leaves` has the codes with no children, and `parents` has each row's parent, so it begins with
// the blank code. Both go level by level.
pub data GrownTree { tree: Classification, leaves: List<Text>, parents: List<Text> }

// Asks for each parent's children, a level at a time. The levels are numbered from 0.
pub fn grow_tree(name: Str, levels: [Str], children_of: fn(Int, Str) -> List<Text>) -> GrownTree {
  var rows = List<(Text, Text)>(), above: List<Text> = [""], leaves = List<Text>()
  for level in 0..levels.size {
    for parent in above.take() {
      children = children_of(level, parent)
      if children.is_empty() { leaves.push(parent) }
      for child in children { rows.push((child, parent)) }
      above.extend(children)
    }
  }

  var borrowed = List<(Str, Str)>()
  for (code, parent) in rows { borrowed.push((code, parent)) }
  GrownTree {
    tree: Classification(name, levels, borrowed),
    leaves: leaves + above,
    parents: rows.map(((_, parent)) => parent),
  }
}

// A tree and the codes that its records have. Each code's position is in `draws` as often as
// records have it.
pub data Sample { tree: Classification, codes: List<Text>, draws: List<u16> }

// A record, with the position of its code in each of three samples.
pub data Row { place: u16, industry: u16, age: u16, amount: Int }

// The three samples' codes, looked up beforehand.
pub type Codebook { places: List<Code>, industries: List<Code>, ages: List<Code> }

pub fn Codebook.new(layout: Layout, samples: [Sample]) -> Codebook {
  codes = samples.map(each => each.codes.map(code => layout.code(each.tree.name, code)))
  Codebook { places: codes[0], industries: codes[1], ages: codes[2] }
}

pub inline fn Codebook.key(self, row: Row) -> Key {
  Key.blank().coded(@places[row.place]).coded(@industries[row.industry]).coded(@ages[row.age])
}
