// Keeps the tables that have been computed, and builds each new one from the smallest that will do.
import ./keys { Grain }
import ./tables { GrainError, Table }

// The first table is the one that the cube was made from, so it covers all the others.
pub type Cube { computed: List<Frozen<Table>> } where computed.size > 0

pub fn Cube.new(take finest: Table) -> Cube { Cube { computed: [Frozen.of(finest)] } }

// The table that `table` would build this grain from: of those that keep all its levels, the one
// with the fewest cells.
pub fn Cube.source_for(self, grain: Grain) -> Frozen<Table>? {
  claim (result is none) == every each in @computed { not each.grain.covers(grain) }
  claim if result is some(source) {
    source.grain.covers(grain) and any each in @computed { identical(each, source) }
  }

  claim if result is some(source) {
    every each in @computed {
      if each.grain.covers(grain) { source.cells.size <= each.cells.size }
    }
  }

  var best: Int? = none
  for at, each in @computed {
    if not each.grain.covers(grain) { continue }
    if best is some(other) and @computed[other].cells.size <= each.cells.size { continue }
    best = at
  }

  @computed[try best]
}

// Computes a table the first time that it's asked for, and shares it after that.
pub fn Cube.table(edit self, grain: Grain) -> Frozen<Table> fails GrainError {
  if @computed.first_where(each => each.grain == grain) is some(known) { return known }
  source = @source_for(grain) else fail :too_fine
  built = Frozen.of(source.coarsened(grain))
  @computed.push(built)
  built
}

// Returns the tables in the order asked for, but builds the finer ones first, so that the coarser
// ones can come from them.
pub fn Cube.tables(edit self, grains: [Grain]) -> List<Frozen<Table>> fails GrainError {
  for grain in grains.sorted_by(grain => -grain.mask.count_ones()) { _ = @table(grain) }
  grains.map(grain => @table(grain))
}
