import random

test "a total is found from any cursor" (seed: u32) {
  var rng = random.new(seed)
  count = [0, 1, 20, 3 * max_stride][rng.below(4)]
  cells = List.filled_by(count, at => Cell {
    key: Key { word: u64(2 * at + 1) },
    records: 1,
    amount: -at,
  })

  var cursor: Size = 0, word = 0
  for _ in 0..100 {
    if rng.chance(0.2) { cursor = rng.below(count + 3) }
    word = if rng.chance(0.5) { word + rng.below(3) } else { rng.below(2 * count + 3) }
    has_cell = word % 2 == 1 and word < 2 * count
    expected = if has_cell { Total { records: 1, amount: -(word / 2) } } else { Total {} }
    expect total_near(cells, Key { word: u64(word) }, edit cursor) == expected
    expect cursor == min((word + 1) / 2, count)
  }
}
