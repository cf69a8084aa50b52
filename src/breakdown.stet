// Splits a cell into its children in one classification, and its unspecified share.
part proofs/breakdown

import ./bits { halves_agree, is_within, union_is_within }
import ./cells { Cell, Total }
import ./classification { Node }
import ./figures { Figure, is_total_of }
import ./keys { Grain, Key }
import ./layout {
  Axis, Layout, LookupError, digits_differ, digits_fit, masked_field, masks_grow, one_axis_changes,
}
import ./tables { GrainError, Table }

pub data Child { code: Text, key: Key, total: Total }

// The children and the unspecified share add up exactly to the parent.
pub data Breakdown {
  parent: Total,
  // In the order of the tree's rows, even those with no records. A category whose branch has ended
  // is its own only child.
  children: List<Child>,
  // The parent's records that aren't coded as far as the children's level.
  unspecified: Total,
  // The children's grain, for breaking one of them down in turn.
  grain: Grain,
}

pub spec fn Breakdown.adds_up(self) -> Bool {
  @unspecified.records + @children.sum(child => child.total.records) == @parent.records
    and @unspecified.amount + @children.sum(child => child.total.amount) == @parent.amount
}

// Each of its totals is that of the source's cells which fall under the same key.
pub spec fn Breakdown.is_read_from(self, source: Table, grain: Grain, key: Key) -> Bool {
  word = key.coarsened(grain).word
  is_total_of(@parent, source.cells, grain.mask, word)
    and (@unspecified == Total {} or is_total_of(@unspecified, source.cells, @grain.mask, word))
    and every child in @children {
      child.key.word & grain.mask == word
        and is_total_of(child.total, source.cells, @grain.mask, child.key.word)
    }
}

// It goes just one level down this classification, and each child has the code that its key gives.
internal spec fn Breakdown.splits_by(self, axis: Axis, grain: Grain) -> Bool {
  (any level in 0..axis.depth_masks.size { axis.adds_level(grain, @grain, level) })
    and every child in @children { axis.has_digits(child.code, child.key.word & axis.span) }
}

// The table has the grain, and every level of the classification, of which the grain lacks one.
pub spec fn can_split(finest: Table, grain: Grain, classification: Str) -> Bool {
  finest.layout.has_grain(grain) and finest.grain.covers(grain) and any axis in finest.layout.axes {
    axis.tree.name == classification
      and is_within(axis.span, finest.grain.mask)
      and not is_within(axis.span, grain.mask)
  }
}

// The grain is one of the layout's, and keeps every level of the classification.
pub spec fn ends_at(layout: Layout, grain: Grain, classification: Str) -> Bool {
  layout.has_grain(grain) and any axis in layout.axes {
    axis.tree.name == classification and is_within(axis.span, grain.mask)
  }
}

// Returns the classification's position, and the grain that keeps one more of its levels.
internal fn next_grain(finest: Table, grain: Grain, classification: Str) -> (Size, Grain)
    fails GrainError | LookupError {
  claim if can_split(finest, grain, classification) {
    succeeds and finest.layout.has_grain(result.1) and finest.grain.covers(result.1)
  }

  claim if succeeds {
    finest.layout.axes.get(result.0) is some(axis)
      and axis.tree.name == classification
      and result.1.covers(grain)
      and any level in 0..axis.depth_masks.size { axis.adds_level(grain, result.1, level) }
  }

  claim if fails GrainError.no_finer_level { ends_at(finest.layout, grain, classification) }
  claim if not finest.layout.has_grain(grain) { fails GrainError.foreign }

  layout = finest.layout
  if not layout.has_grain(grain) { fail GrainError.foreign }
  at = layout.axis_position(classification)
  axis = layout.axes[at]
  finer = axis.one_finer(grain) else fail GrainError.no_finer_level
  prove every level in 0..axis.depth_masks.size {
    if axis.adds_level(grain, finer, level) {
      layout.has_grain(finer) and is_within(finer.mask, grain.mask | axis.span)
    }
  } by {
    finer_grain_is_whole(layout, at, grain, finer, level)
  }

  proof union_is_within(finer.mask, grain.mask, axis.span, finest.grain.mask)
  (at, finer)
}

// What the breakdowns of one table by one classification have in common. Callers tend to go through
// a table in order, so each search starts where the last breakdown's ended.
internal type Split {
  axis: Size,
  parents: Frozen<Table>,
  children: Frozen<Table>,
  parent_cursor: Size = 0,
  // One for each digit, so the unspecified share's is first.
  cursors: List<Size> = [0],
} where cursors.size > 0
  claim @parents.comes_from(@children), @axis < @parents.layout.axes.size
  claim any level in 0..@parents.layout.axes[@axis].depth_masks.size {
    @parents.layout.axes[@axis].adds_level(@parents.grain, @children.grain, level)
  }

// The children's table keeps one more level of the classification at this position.
internal fn Split.new(
  axis: Size,
  take parents: Frozen<Table>,
  take children: Frozen<Table>,
) -> Split {
  proved require parents.comes_from(children), axis < parents.layout.axes.size
  proved require any level in 0..parents.layout.axes[axis].depth_masks.size {
    parents.layout.axes[axis].adds_level(parents.grain, children.grain, level)
  }

  claim result.axis == axis,
    identical(result.parents, parents),
    identical(result.children, children)

  Split { axis, parents, children }
}

internal fn Split.is_for(self, grain: Grain, classification: Str) -> Bool {
  @parents.grain == grain and @parents.layout.axes[@axis].tree.name == classification
}

internal fn Split.breakdown(edit self, key: Key) -> Breakdown {
  claim identical(@parents, old @parents), identical(@children, old @children)
  claim result.adds_up(),
    result.is_read_from(@children, @parents.grain, key),
    result.grain == @children.grain
  claim @axis == old @axis, result.splits_by(@parents.layout.axes[@axis], @parents.grain)

  axis = @parents.layout.axes[@axis]
  grain = @children.grain
  parent_key = key.coarsened(@parents.grain)
  parent = @parents.total_near(parent_key, edit @parent_cursor)
  own = @children.total_near(parent_key, edit @cursors[0])
  position = axis.position_of(parent_key) else panic("the layout has the key")
  node = axis.tree.nodes[position]

  // If the grain already divides the node, then this cell is its unspecified share, which stays so.
  child_count = if axis.divides(node, @parents.grain) { 0 } else { node.child_count }
  spec words = family_of(axis, position, parent_key, child_count)
  proof family_is_whole(old self, position, parent_key, child_count)
  if node.child_count == 0 {
    itself = Child { code: node.code, key: parent_key, total: own }
    proof totals_add_up(parent, own, [], @children, @parents.grain, words)
    return Breakdown { parent, children: [itself], unspecified: Total {}, grain }
  }

  @cursors.grow_to(child_count + 1, 0)
  children = children_of(axis, node, parent_key, @children, edit @cursors[1..child_count + 1])
  proof totals_add_up(parent, own, children, @children, @parents.grain, words)
  Breakdown { parent, children, unspecified: own, grain }
}

// Looks up one of the node's children for each cursor.
inline fn children_of(
  axis: Axis,
  node: Node,
  parent_key: Key,
  source: Table,
  edit cursors: [Size],
) -> List<Child> {
  proved require node.first_child + cursors.size <= axis.tree.nodes.size
  claim result.size == cursors.size
  claim every at, child in result {
    child.key.word == child_word(axis, parent_key, node.first_child + at)
      and axis.has_digits(child.code, child.key.word & axis.span)
      and is_total_of(child.total, source.cells, source.grain.mask, child.key.word)
  }

  List.filled_by(cursors.size, child => {
    at = node.first_child + child
    key = parent_key.coded(axis.code_at(at))
    total = source.total_near(key, edit cursors[child])
    Child { code: axis.tree.nodes[at].code, key, total }
  })
}
