// Keeps the tables that have been computed, and builds each new one from the smallest that will do.
import ./breakdown { Breakdown, Split, can_split, ends_at, next_grain }
import ./keys { Grain, Key }
import ./layout { ForeignKey, LookupError }
import ./release {
  HeadlineError, Release, SmallHeadline, ThresholdTooLow, are_protected, are_read_from,
  check_headline, is_small, show_headline,
}
import ./tables { GrainError, Table, sources_chain, sources_meet }

// The first table is the one that the cube was made from, so it covers all the others.
pub type Cube { computed: List<Frozen<Table>>, last_split: Split? = none } where computed.size > 0
  claim every each in @computed { each.comes_from(@computed[0]) }
  claim if @last_split is some(split) { split.comes_from(@computed[0]) }

pub spec fn Cube.finest(self) -> Table { @computed[0] }

// It still has every table that it had before.
spec fn Cube.keeps(self, before: Cube) -> Bool { before.computed.is_prefix_of(@computed) }

pub fn Cube.new(take finest: Table) -> Cube {
  claim identical(result.finest(), finest)

  Cube { computed: [Frozen.of(finest)] }
}

// The table that `table` would build this grain from: of those that keep all its levels, the one
// with the fewest cells.
pub fn Cube.source_for(self, grain: Grain) -> Frozen<Table>? {
  claim (result is none) == every each in @computed { not each.grain.covers(grain) }
  claim if result is some(source) {
    source.grain.covers(grain) and any each in @computed { identical(each, source) }
  }

  claim if result is some(source) {
    every each in @computed {
      if each.grain.covers(grain) { source.cells.size <= each.cells.size }
    }
  }

  var best: Int? = none
  for at, each in @computed {
    if not each.grain.covers(grain) { continue }
    if best is some(other) and @computed[other].cells.size <= each.cells.size { continue }
    best = at
  }

  @computed[try best]
}

// Computes a table the first time that it's asked for, and shares it after that.
pub fn Cube.table(edit self, grain: Grain) -> Frozen<Table> fails GrainError {
  claim if not @finest().layout.has_grain(grain) {
    fails GrainError.foreign
  } else if not @finest().grain.covers(grain) {
    fails GrainError.too_fine
  } else {
    succeeds
  }

  claim if succeeds {
    result.grain == grain and any each in @computed { identical(each, result) }
  }

  claim if succeeds { result.comes_from(@finest()) }
  claim identical(@finest(), (old self).finest()), @keeps(old self)

  claim before Table.coarsened(source, _) {
    every each in old @computed {
      each.grain != grain and if each.grain.covers(grain) { source.cells.size <= each.cells.size }
    }
  }

  if @computed.first_where(each => each.grain == grain) is some(known) { return known }
  if not @computed[0].layout.has_grain(grain) { fail :foreign }
  source = @source_for(grain) else fail :too_fine
  built = Frozen.of(source.coarsened(grain))
  proof sources_chain(@computed[0], source, built)
  @computed.push(built)
  built
}

// Returns the tables in the order asked for, but builds the finer ones first, so that the coarser
// ones can come from them.
pub fn Cube.tables(edit self, grains: [Grain]) -> List<Frozen<Table>> fails GrainError {
  claim if succeeds {
    result.size == grains.size
      and every at, each in result { each.grain == grains[at] and each.comes_from(@finest()) }
  }

  claim identical(@finest(), (old self).finest()), @keeps(old self)

  for grain in grains.sorted_by(grain => -grain.mask.count_ones()) { _ = @table(grain) }

  var found = List<Frozen<Table>>()
  for grain in grains { found.push(@table(grain)) }

  found
}

// Lists the table at this grain with all its subtotals. Each line with fewer records than the
// threshold is hidden, along with enough others that it can't be worked out from those shown.
pub fn Cube.release(edit self, grain: Grain, threshold: Int) -> Release
    fails GrainError | ThresholdTooLow {
  claim if succeeds { are_read_from(result.lines, @finest().cells, threshold) }
  claim if succeeds {
    any each in @computed {
      each.grain == grain and each.comes_from(@finest()) and are_protected(result.lines, each.cells)
    }
  }

  claim if threshold < 1 {
    fails ThresholdTooLow { threshold }
  } else if not @finest().layout.has_grain(grain) {
    fails GrainError.foreign
  } else if not @finest().grain.covers(grain) {
    fails GrainError.too_fine
  } else {
    succeeds
  }

  claim identical(@finest(), (old self).finest()), @keeps(old self)

  if threshold < 1 { fail ThresholdTooLow { threshold } }
  Release(@table(grain), threshold, none)
}

// A release that shows every line of the table at the headline's grain, and of each coarser one.
// It's refused if one of those is small, as that could be neither shown nor hidden. No other small
// line follows from them, since whatever does is made of whole cells of the headline's table.
pub fn Cube.release_with_headline(
  edit self,
  grain: Grain,
  threshold: Int,
  headline: Grain,
) -> Release fails GrainError | ThresholdTooLow | HeadlineError | SmallHeadline {
  claim if succeeds {
    are_read_from(result.lines, @finest().cells, threshold)
      and show_headline(result.lines, headline)
  }

  claim if succeeds {
    any each in @computed {
      each.grain == grain and each.comes_from(@finest()) and are_protected(result.lines, each.cells)
    }
  }

  claim if threshold < 1 {
    fails ThresholdTooLow { threshold }
  } else if not @finest().layout.has_grain(grain) {
    fails GrainError.foreign
  } else if not @finest().grain.covers(grain) {
    fails GrainError.too_fine
  } else if not @finest().layout.has_grain(headline) {
    fails HeadlineError.foreign
  } else if not grain.covers(headline) {
    fails HeadlineError.too_fine
  } else if any key: Key { is_small(key, headline, @finest().cells, threshold) } {
    fails SmallHeadline { .. }
  } else {
    succeeds
  }

  claim identical(@finest(), (old self).finest()), @keeps(old self)

  if threshold < 1 { fail ThresholdTooLow { threshold } }
  source = @table(grain)
  check_headline(source, headline, threshold)
  Release(source, threshold, headline)
}

// Splits the cell that a key falls in at this grain by the next level of one classification. The
// unspecified share is counted from its own records, and isn't just what's left over.
pub fn Cube.breakdown(edit self, grain: Grain, key: Key, classification: Str) -> Breakdown
    fails GrainError | LookupError | ForeignKey {
  claim if succeeds {
    result.adds_up() and result.is_read_from(@finest(), grain, key)
  }

  claim if succeeds {
    any axis in @finest().layout.axes {
      axis.tree.name == classification and result.splits_by(axis, grain)
    }
  }

  claim identical(@finest(), (old self).finest()), @keeps(old self)
  claim if can_split((old self).finest(), grain, classification)
      and @finest().layout.names(key.word) {
    succeeds
  }

  // Callers take `no_finer_level` for the bottom of a tree, so nothing else may fail with it.
  claim if fails GrainError.no_finer_level { ends_at(@finest().layout, grain, classification) }
  claim if not @finest().layout.names(key.word) {
    fails ForeignKey { key }
  } else if not @finest().layout.has_grain(grain) {
    fails GrainError.foreign
  }

  if not @computed[0].layout.has(key) { fail ForeignKey { key } }
  if edit @last_split is some(split) and split.is_for(grain, classification) {
    return split.breakdown(key)
  }

  var split = @split(grain, classification)
  found = split.breakdown(key)
  @last_split = split
  found
}

fn Cube.split(edit self, grain: Grain, classification: Str) -> Split
    fails GrainError | LookupError {
  claim if succeeds {
    result.comes_from(@finest()) and result.is_for(grain, classification)
  }

  claim identical(@finest(), (old self).finest()), @keeps(old self)
  claim if can_split((old self).finest(), grain, classification) { succeeds }
  claim if fails GrainError.no_finer_level { ends_at(@finest().layout, grain, classification) }
  claim if not @finest().layout.has_grain(grain) { fails GrainError.foreign }

  (axis, finer) = next_grain(@computed[0], grain, classification)
  children = @table(finer)
  parents = @table(grain)
  proof sources_meet(@computed[0], children, parents)
  Split(axis, parents, children)
}
