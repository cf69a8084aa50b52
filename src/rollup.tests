import random
import ./plain { any_mask, any_records, plain_cells }

test "rolling up agrees with the plain version, whatever the size of a piece" (seed: u32) {
  var rng = random.new(seed)
  fine = any_mask(edit rng)
  records = any_records(edit rng, rng.below(600), fine)
  cells = plain_cells(records, fine)
  for mask in [0, fine, fine & any_mask(edit rng), fine & ~any_mask(edit rng), fine & rng.next()] {
    expected = plain_cells(records, mask)
    for piece_size in [1, rng.between(2, 100), default_piece_size] {
      expect rolled_up(cells, Grain { mask }, piece_size) == expected
    }
  }
}
