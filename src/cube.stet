// Keeps the tables that have been computed, and builds each new one from the smallest that will do.
part proofs/cube

import ./bits { halves_agree, is_within, union_is_within }
import ./cells { Cell, Total }
import ./classification { Node }
import ./figures { Figure, is_total_of }
import ./keys { Grain, Key }
import ./layout {
  Axis, ForeignKey, Layout, LookupError, digits_differ, digits_fit, masked_field, masks_grow,
  one_axis_changes,
}
import ./release {
  HeadlineError, Release, SmallHeadline, ThresholdTooLow, are_protected, are_read_from, first_small,
  is_small, show_headline,
}
import ./tables { GrainError, Table, sources_chain, sources_meet }

// The first table is the one that the cube was made from, so it covers all the others.
pub type Cube { computed: List<Frozen<Table>>, last_split: Split? = none } where computed.size > 0
  claim every each in @computed { each.comes_from(@computed[0]) }
  claim if @last_split is some(split) { split.comes_from(@computed[0]) }

// What the breakdowns of one table by one classification have in common. Callers tend to go through
// a table in order, so each search starts where the last breakdown's ended.
type Split {
  axis: Size,
  parents: Frozen<Table>,
  children: Frozen<Table>,
  parent_cursor: Size = 0,
  // One for each digit, so the unspecified share's is first.
  cursors: List<Size> = [0],
} where cursors.size > 0
  claim @parents.comes_from(@children), @axis < @parents.layout.axes.size
  claim any level in 0..@parents.layout.axes[@axis].depth_masks.size {
    @parents.layout.axes[@axis].adds_level(@parents.grain, @children.grain, level)
  }

pub spec fn Cube.finest(self) -> Table { @computed[0] }

// It still has every table that it had before.
spec fn Cube.keeps(self, before: Cube) -> Bool { before.computed.is_prefix_of(@computed) }

pub fn Cube.new(take finest: Table) -> Cube {
  claim identical(result.finest(), finest)

  Cube { computed: [Frozen.of(finest)] }
}

// The table that `table` would build this grain from: of those that keep all its levels, the one
// with the fewest cells.
pub fn Cube.source_for(self, grain: Grain) -> Frozen<Table>? {
  claim (result is none) == every each in @computed { not each.grain.covers(grain) }
  claim if result is some(source) {
    source.grain.covers(grain) and any each in @computed { identical(each, source) }
  }

  claim if result is some(source) {
    every each in @computed {
      if each.grain.covers(grain) { source.cells.size <= each.cells.size }
    }
  }

  var best: Int? = none
  for at, each in @computed {
    if not each.grain.covers(grain) { continue }
    if best is some(other) and @computed[other].cells.size <= each.cells.size { continue }
    best = at
  }

  @computed[try best]
}

// Computes a table the first time that it's asked for, and shares it after that.
pub fn Cube.table(edit self, grain: Grain) -> Frozen<Table> fails GrainError {
  claim if not @finest().layout.has_grain(grain) {
    fails GrainError.foreign
  } else if not @finest().grain.covers(grain) {
    fails GrainError.too_fine
  } else {
    succeeds
  }

  claim if succeeds {
    result.grain == grain and any each in @computed { identical(each, result) }
  }

  claim if succeeds { result.comes_from(@finest()) }
  claim identical(@finest(), (old self).finest()), @keeps(old self)

  claim before Table.coarsened(source, _) {
    every each in old @computed {
      each.grain != grain and if each.grain.covers(grain) { source.cells.size <= each.cells.size }
    }
  }

  if @computed.first_where(each => each.grain == grain) is some(known) { return known }
  if not @computed[0].layout.has_grain(grain) { fail :foreign }
  source = @source_for(grain) else fail :too_fine
  built = Frozen.of(source.coarsened(grain))
  proof sources_chain(@computed[0], source, built)
  @computed.push(built)
  built
}

// Returns the tables in the order asked for, but builds the finer ones first, so that the coarser
// ones can come from them.
pub fn Cube.tables(edit self, grains: [Grain]) -> List<Frozen<Table>> fails GrainError {
  claim if succeeds {
    result.size == grains.size
      and every at, each in result { each.grain == grains[at] and each.comes_from(@finest()) }
  }

  claim identical(@finest(), (old self).finest()), @keeps(old self)

  for grain in grains.sorted_by(grain => -grain.mask.count_ones()) { _ = @table(grain) }

  var found = List<Frozen<Table>>()
  for grain in grains { found.push(@table(grain)) }

  found
}

// Lists the table at this grain with all its subtotals. Each line with fewer records than the
// threshold is hidden, along with enough others that it can't be worked out from those shown.
pub fn Cube.release(edit self, grain: Grain, threshold: Int) -> Release
    fails GrainError | ThresholdTooLow {
  claim if succeeds { are_read_from(result.lines, @finest().cells, threshold) }
  claim if succeeds {
    any each in @computed {
      each.grain == grain and each.comes_from(@finest()) and are_protected(result.lines, each.cells)
    }
  }

  claim if threshold < 1 {
    fails ThresholdTooLow { threshold }
  } else if not @finest().layout.has_grain(grain) {
    fails GrainError.foreign
  } else if not @finest().grain.covers(grain) {
    fails GrainError.too_fine
  } else {
    succeeds
  }

  claim identical(@finest(), (old self).finest()), @keeps(old self)

  if threshold < 1 { fail ThresholdTooLow { threshold } }
  Release(@table(grain), threshold, none)
}

// A release that shows every line of the table at the headline's grain, and of each coarser one.
// It's refused if one of those is small, as that could be neither shown nor hidden. No other small
// line follows from them, since whatever does is made of whole cells of the headline's table.
pub fn Cube.release_with_headline(
  edit self,
  grain: Grain,
  threshold: Int,
  headline: Grain,
) -> Release fails GrainError | ThresholdTooLow | HeadlineError | SmallHeadline {
  claim if succeeds {
    are_read_from(result.lines, @finest().cells, threshold)
      and show_headline(result.lines, headline)
  }

  claim if succeeds {
    any each in @computed {
      each.grain == grain and each.comes_from(@finest()) and are_protected(result.lines, each.cells)
    }
  }

  claim if threshold < 1 {
    fails ThresholdTooLow { threshold }
  } else if not @finest().layout.has_grain(grain) {
    fails GrainError.foreign
  } else if not @finest().grain.covers(grain) {
    fails GrainError.too_fine
  } else if not @finest().layout.has_grain(headline) {
    fails HeadlineError.foreign
  } else if not grain.covers(headline) {
    fails HeadlineError.too_fine
  } else if any key: Key { is_small(key, headline, @finest().cells, threshold) } {
    fails SmallHeadline { .. }
  } else {
    succeeds
  }

  // The grain is never blamed for another argument's fault.
  claim if @finest().layout.has_grain(grain) and @finest().grain.covers(grain) {
    never fails GrainError(_)
  }

  claim identical(@finest(), (old self).finest()), @keeps(old self)

  if threshold < 1 { fail ThresholdTooLow { threshold } }
  source = @table(grain)
  if first_small(source, headline, threshold) is some(key) { fail SmallHeadline { key } }
  Release(source, threshold, headline)
}

pub data Child { code: Text, key: Key, total: Total }

// The children and the unspecified share add up exactly to the parent.
pub data Breakdown {
  parent: Total,
  // In the order of the tree's rows, even those with no records. A category whose branch has ended
  // is its own only child.
  children: List<Child>,
  // The parent's records that aren't coded as far as the children's level.
  unspecified: Total,
  // The children's grain, for breaking one of them down in turn.
  grain: Grain,
}

pub spec fn Breakdown.adds_up(self) -> Bool {
  @unspecified.records + @children.sum(child => child.total.records) == @parent.records
    and @unspecified.amount + @children.sum(child => child.total.amount) == @parent.amount
}

// Each of its totals is that of the source's cells which fall under the same key.
pub spec fn Breakdown.is_read_from(self, source: Table, grain: Grain, key: Key) -> Bool {
  word = key.coarsened(grain).word
  is_total_of(@parent, source.cells, grain.mask, word)
    and (@unspecified == Total {} or is_total_of(@unspecified, source.cells, @grain.mask, word))
    and every child in @children {
      child.key.word & grain.mask == word
        and is_total_of(child.total, source.cells, @grain.mask, child.key.word)
    }
}

// It goes just one level down this classification, and each child has the code that its key gives.
spec fn Breakdown.splits_by(self, axis: Axis, grain: Grain) -> Bool {
  (any level in 0..axis.depth_masks.size { axis.adds_level(grain, @grain, level) })
    and every child in @children { axis.has_digits(child.code, child.key.word & axis.span) }
}

// Splits the cell that a key falls in at this grain by the next level of one classification. The
// unspecified share is counted from its own records, and isn't just what's left over.
pub fn Cube.breakdown(edit self, grain: Grain, key: Key, classification: Str) -> Breakdown
    fails GrainError | LookupError | ForeignKey {
  claim if succeeds {
    result.adds_up() and result.is_read_from(@finest(), grain, key)
  }

  claim if succeeds {
    any axis in @finest().layout.axes {
      axis.tree.name == classification and result.splits_by(axis, grain)
    }
  }

  claim identical(@finest(), (old self).finest()), @keeps(old self)
  claim if can_split((old self).finest(), grain, classification)
      and @finest().layout.names(key.word) {
    succeeds
  }

  // Callers take `no_finer_level` for the bottom of a tree, so nothing else may fail with it.
  claim if fails GrainError.no_finer_level { ends_at(@finest().layout, grain, classification) }
  claim if not @finest().layout.names(key.word) {
    fails ForeignKey { key }
  } else if not @finest().layout.has_grain(grain) {
    fails GrainError.foreign
  }

  if not @computed[0].layout.has(key) { fail ForeignKey { key } }
  if edit @last_split is some(split) and split.is_for(grain, classification) {
    return split.breakdown(key)
  }

  var split = @split(grain, classification)
  breakdown = split.breakdown(key)
  @last_split = split
  breakdown
}

// The table has the grain, and every level of the classification, of which the grain lacks one.
pub spec fn can_split(finest: Table, grain: Grain, classification: Str) -> Bool {
  finest.layout.has_grain(grain) and finest.grain.covers(grain) and any axis in finest.layout.axes {
    axis.tree.name == classification
      and is_within(axis.span, finest.grain.mask)
      and not is_within(axis.span, grain.mask)
  }
}

// The grain is one of the layout's, and keeps every level of the classification.
pub spec fn ends_at(layout: Layout, grain: Grain, classification: Str) -> Bool {
  layout.has_grain(grain) and any axis in layout.axes {
    axis.tree.name == classification and is_within(axis.span, grain.mask)
  }
}

fn Cube.split(edit self, grain: Grain, classification: Str) -> Split
    fails GrainError | LookupError {
  claim if succeeds {
    result.comes_from(@finest()) and result.is_for(grain, classification)
  }

  claim identical(@finest(), (old self).finest()), @keeps(old self)
  claim if can_split((old self).finest(), grain, classification) { succeeds }
  claim if fails GrainError.no_finer_level { ends_at(@finest().layout, grain, classification) }
  claim if not @finest().layout.has_grain(grain) { fails GrainError.foreign }

  (axis, finer) = next_grain(@computed[0], grain, classification)
  children = @table(finer)
  parents = @table(grain)
  proof sources_meet(@computed[0], children, parents)
  Split { axis, parents, children }
}

// Returns the classification's position, and the grain that keeps one more of its levels.
fn next_grain(finest: Table, grain: Grain, classification: Str) -> (Size, Grain)
    fails GrainError | LookupError {
  claim if can_split(finest, grain, classification) {
    succeeds and finest.layout.has_grain(result.1) and finest.grain.covers(result.1)
  }

  claim if succeeds {
    finest.layout.axes.get(result.0) is some(axis)
      and axis.tree.name == classification
      and result.1.covers(grain)
      and any level in 0..axis.depth_masks.size { axis.adds_level(grain, result.1, level) }
  }

  claim if fails GrainError.no_finer_level { ends_at(finest.layout, grain, classification) }
  claim if not finest.layout.has_grain(grain) { fails GrainError.foreign }

  layout = finest.layout
  if not layout.has_grain(grain) { fail GrainError.foreign }
  at = layout.axis_position(classification)
  axis = layout.axes[at]
  finer = axis.one_finer(grain) else fail GrainError.no_finer_level
  prove every level in 0..axis.depth_masks.size {
    if axis.adds_level(grain, finer, level) {
      layout.has_grain(finer) and is_within(finer.mask, grain.mask | axis.span)
    }
  } by {
    finer_grain_is_whole(layout, at, grain, finer, level)
  }

  proof union_is_within(finer.mask, grain.mask, axis.span, finest.grain.mask)
  (at, finer)
}

fn Split.is_for(self, grain: Grain, classification: Str) -> Bool {
  @parents.grain == grain and @parents.layout.axes[@axis].tree.name == classification
}

fn Split.breakdown(edit self, key: Key) -> Breakdown {
  claim identical(@parents, old @parents), identical(@children, old @children)
  claim result.adds_up(),
    result.is_read_from(@children, @parents.grain, key),
    result.grain == @children.grain
  claim @axis == old @axis, result.splits_by(@parents.layout.axes[@axis], @parents.grain)

  axis = @parents.layout.axes[@axis]
  grain = @children.grain
  parent_key = key.coarsened(@parents.grain)
  parent = @parents.total_near(parent_key, edit @parent_cursor)
  own = @children.total_near(parent_key, edit @cursors[0])
  position = axis.position_of(parent_key) else panic("the layout has the key")
  node = axis.tree.nodes[position]

  // If the grain already divides the node, then this cell is its unspecified share, which stays so.
  child_count = if axis.divides(node, @parents.grain) { 0 } else { node.child_count }
  spec words = family_of(axis, position, parent_key, child_count)
  proof family_is_whole(old self, position, parent_key, child_count)
  if node.child_count == 0 {
    itself = Child { code: node.code, key: parent_key, total: own }
    proof totals_add_up(parent, own, [], @children, @parents.grain, words)
    return Breakdown { parent, children: [itself], unspecified: Total {}, grain }
  }

  @cursors.grow_to(child_count + 1, 0)
  children = children_of(axis, node, parent_key, @children, edit @cursors[1..child_count + 1])
  proof totals_add_up(parent, own, children, @children, @parents.grain, words)
  Breakdown { parent, children, unspecified: own, grain }
}

// Looks up one of the node's children for each cursor.
inline fn children_of(
  axis: Axis,
  node: Node,
  parent_key: Key,
  source: Table,
  edit cursors: [Size],
) -> List<Child> {
  proved require node.first_child + cursors.size <= axis.tree.nodes.size
  claim result.size == cursors.size
  claim every at, child in result {
    child.key.word == child_word(axis, parent_key, node.first_child + at)
      and axis.has_digits(child.code, child.key.word & axis.span)
      and is_total_of(child.total, source.cells, source.grain.mask, child.key.word)
  }

  List.filled_by(cursors.size, child => {
    at = node.first_child + child
    key = parent_key.coded(axis.code_at(at))
    total = source.total_near(key, edit cursors[child])
    Child { code: axis.tree.nodes[at].code, key, total }
  })
}
