import random
import ./plain { any_mask, any_records, plain_cells }

test "an index has the highest bits that were wanted, side by side" {
  expect Index(0xf0_0f, 14).of(0xa5_5c) == 0xac
  expect Index(0xf0_0f, 6).mask == 0xf0_0c
  expect Index(0b101_0101, 14).mask == 0b101_0100
  expect Index(u64.max_value(), 10).of(u64.max_value()) == 1023
  expect Index(0, 14).size() == 1
}

fn added_up<T: Summand + Plain>(edit adder: Adder, take items: List<T>, mask: u64) -> List<Cell> {
  var spare = items.reversed(), cells = List<Cell>()
  adder.add_up(edit items, edit spare, Grain { mask }, edit cells)
  cells
}

test "adding up agrees with the plain version" (seed: u32) {
  var rng = random.new(seed), adder = Adder()
  for count in [0, 1, few_items, few_items + 1, 100, rng.below(2000)] {
    records = any_records(edit rng, count, any_mask(edit rng))
    mask = ~any_mask(edit rng)
    fine = added_up(edit adder, records, u64.max_value())
    expect fine == plain_cells(records, u64.max_value())
    expect added_up(edit adder, fine, mask) == plain_cells(records, mask)
  }
}
