import random
import ./plain { any_mask, any_records, plain_cells }

test "an index has the highest bits that were wanted, side by side" {
  expect Index(0xf0_0f, 14).of(0xa5_5c) == 0xac
  expect Index(0xf0_0f, 6).mask == 0xf0_0c
  expect Index(0b101_0101, 14).mask == 0b101_0100
  expect Index(u64.max_value(), 10).of(u64.max_value()) == 1023
  expect Index(0, 14).size() == 1
}

test "adding up agrees with the plain version" (seed: u32) {
  var rng = random.new(seed), adder = Adder()
  for count in [0, 1, few_items, few_items + 1, 100, rng.below(2000)] {
    records = any_records(edit rng, count, any_mask(edit rng))
    mask = ~any_mask(edit rng)
    var fine = List<Cell>(), coarse = List<Cell>()
    adder.add_up(records, Grain { mask: u64.max_value() }, edit fine)
    adder.add_up(fine, Grain { mask }, edit coarse)
    expect fine == plain_cells(records, u64.max_value())
    expect coarse == plain_cells(records, mask)
  }
}
