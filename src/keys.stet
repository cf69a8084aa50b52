// Keys, and the masks that coarsen them. Each one only has a meaning in the layout that made it.

// One word, with a digit for each level of each classification. A digit numbers a category among
// its siblings from 1, and is 0 where the record isn't coded that far or the level is masked off.
pub type Key { internal word: u64 }

Key is Equal

// A category that has already been looked up, so that putting it in a key takes no search.
pub type Code { internal digits: u64, internal span: u64 } where digits & ~span == 0

// How finely a table divides each classification, as the mask of the fields that it keeps.
pub type Grain { internal mask: u64 }

Grain is Equal

// The key of a record that isn't coded at all, which is also the key of the grand total.
pub fn Key.blank() -> Key { Key { word: 0 } }

// Sorting by this puts keys in the order of the trees, with the first classification outermost. To
// store a key, keep this and its layout's checksum.
pub fn Key.bits(self) -> u64 { @word }

// Replaces the key's code in one classification.
pub fn Key.coded(self, code: Code) -> Key {
  claim never allocates
  claim result.word & code.span == code.digits
  claim result.word & ~code.span == @word & ~code.span

  Key { word: (@word & ~code.span) | code.digits }
}

// The key of the cell that this one falls in at a grain.
pub fn Key.coarsened(self, grain: Grain) -> Key { Key { word: @word & grain.mask } }

// Keeps every bit, in any layout.
internal inline fn Grain.whole() -> Grain { Grain { mask: u64.max_value() } }

// Whether this grain keeps every level that the other keeps, as it does if they're equal.
pub fn Grain.covers(self, other: Grain) -> Bool {
  claim result == ((@mask | other.mask) == @mask)

  (other.mask & ~@mask) == 0
}

// A key ends up in the same cell whether or not it goes by way of a finer table.
pub proof fn route_is_ignored(key: Key, finer: Grain, coarser: Grain) {
  require finer.covers(coarser)

  claim key.coarsened(finer).coarsened(coarser) == key.coarsened(coarser)
}
