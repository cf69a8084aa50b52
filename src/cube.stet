// Keeps the tables that have been computed, and builds each new one from the smallest that will do.
import ./cells { Total, total_near }
import ./keys { Grain, Key }
import ./layout { ForeignKey, LookupError }
import ./tables { GrainError, Table, sources_chain }

// The first table is the one that the cube was made from, so it covers all the others.
pub type Cube { computed: List<Frozen<Table>>, last_split: Split? = none } where computed.size > 0
  claim every each in @computed { each.comes_from(@computed[0]) }

// What the breakdowns of one table by one classification have in common. Callers tend to go through
// a table in order, so each search starts where the last breakdown's ended.
type Split {
  axis: Size,
  parents: Frozen<Table>,
  children: Frozen<Table>,
  parent_cursor: Size = 0,
  // One for each digit, so the unspecified share's is first.
  cursors: List<Size> = [0],
}

pub spec fn Cube.finest(self) -> Table { @computed[0] }

pub fn Cube.new(take finest: Table) -> Cube {
  claim identical(result.finest(), finest)

  Cube { computed: [Frozen.of(finest)] }
}

// The table that `table` would build this grain from: of those that keep all its levels, the one
// with the fewest cells.
pub fn Cube.source_for(self, grain: Grain) -> Frozen<Table>? {
  claim (result is none) == every each in @computed { not each.grain.covers(grain) }
  claim if result is some(source) {
    source.grain.covers(grain) and any each in @computed { identical(each, source) }
  }

  claim if result is some(source) {
    every each in @computed {
      if each.grain.covers(grain) { source.cells.size <= each.cells.size }
    }
  }

  var best: Int? = none
  for at, each in @computed {
    if not each.grain.covers(grain) { continue }
    if best is some(other) and @computed[other].cells.size <= each.cells.size { continue }
    best = at
  }

  @computed[try best]
}

// Computes a table the first time that it's asked for, and shares it after that.
pub fn Cube.table(edit self, grain: Grain) -> Frozen<Table> fails GrainError {
  spec is_own_grain = every each in old @computed { each.layout.has_grain(grain) }

  claim if is_own_grain {
    succeeds == any each in old @computed { each.grain.covers(grain) }
  }

  claim if succeeds {
    result.grain == grain and any each in @computed { identical(each, result) }
  }

  claim if succeeds { result.comes_from(@finest()) }
  claim identical(@finest(), (old self).finest())

  claim before Table.coarsened(source, _) {
    every each in old @computed {
      each.grain != grain and if each.grain.covers(grain) { source.cells.size <= each.cells.size }
    }
  }

  if @computed.first_where(each => each.grain == grain) is some(known) { return known }
  source = @source_for(grain) else fail :too_fine
  built = Frozen.of(source.coarsened(grain))
  proof sources_chain(@computed[0], source, built)
  @computed.push(built)
  built
}

// Returns the tables in the order asked for, but builds the finer ones first, so that the coarser
// ones can come from them.
pub fn Cube.tables(edit self, grains: [Grain]) -> List<Frozen<Table>> fails GrainError {
  claim if succeeds {
    result.size == grains.size
      and every at, each in result { each.grain == grains[at] and each.comes_from(@finest()) }
  }

  claim identical(@finest(), (old self).finest())

  for grain in grains.sorted_by(grain => -grain.mask.count_ones()) {
    invariant identical(@finest(), (old self).finest())

    _ = @table(grain)
  }

  var found = List<Frozen<Table>>()
  for done, grain in grains {
    invariant identical(@finest(), (old self).finest()), found.size == done
    invariant every at, each in found { each.grain == grains[at] and each.comes_from(@finest()) }

    found.push(@table(grain))
  }

  found
}

pub data Child { code: Text, key: Key, total: Total }

// The children and the unspecified share add up exactly to the parent.
pub data Breakdown {
  parent: Total,
  // In the order of the tree's rows, even those with no records. A category whose branch has ended
  // is its own only child.
  children: List<Child>,
  // The parent's records that aren't coded as far as the children's level.
  unspecified: Total,
  // The children's grain, for breaking one of them down in turn.
  grain: Grain,
}

// Splits the cell that a key falls in at this grain by the next level of one classification. The
// unspecified share is counted from its own records, and isn't just what's left over.
pub fn Cube.breakdown(edit self, grain: Grain, key: Key, classification: Str) -> Breakdown
    fails GrainError | LookupError | ForeignKey {
  if not @computed[0].layout.has(key) { fail ForeignKey { key } }
  if edit @last_split is some(split) and split.is_for(grain, classification) {
    return split.breakdown(key)
  }

  var split = @split(grain, classification)
  breakdown = split.breakdown(key)
  @last_split = split
  breakdown
}

fn Cube.split(edit self, grain: Grain, classification: Str) -> Split
    fails GrainError | LookupError {
  layout = copy @computed[0].layout
  axis = layout.axis_position(classification)
  children = @table(layout.axes[axis].one_finer(grain) else fail GrainError.no_finer_level)
  Split { axis, parents: @table(grain), children }
}

fn Split.is_for(self, grain: Grain, classification: Str) -> Bool {
  @parents.grain == grain and @parents.layout.axes[@axis].tree.name == classification
}

fn Split.breakdown(edit self, key: Key) -> Breakdown {
  axis = @parents.layout.axes[@axis]
  (cells, grain) = (@children.cells[..], @children.grain)
  parent_key = key.coarsened(@parents.grain)
  parent = total_near(@parents.cells, parent_key, edit @parent_cursor)
  own = total_near(cells, parent_key, edit @cursors[0])
  node = axis.node_of(parent_key)
  if node.child_count == 0 {
    itself = Child { code: node.code, key: parent_key, total: own }
    return Breakdown { parent, children: [itself], unspecified: Total {}, grain }
  }

  // If the grain already divides the node, then this cell is its unspecified share, which stays so.
  child_count = if axis.divides(node, @parents.grain) { 0 } else { node.child_count }
  @cursors.grow_to(child_count + 1, 0)
  edit cursors = @cursors[1..]
  children = List.filled_by(child_count, child => {
    at = node.first_child + child
    child_key = parent_key.coded(axis.code_at(at))
    total = total_near(cells, child_key, edit cursors[child])
    Child { code: axis.tree.nodes[at].code, key: child_key, total }
  })

  Breakdown { parent, children, unspecified: own, grain }
}
