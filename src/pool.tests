import random

fn items_of(pool: Pool<Int>, list: Int) -> List<Int> {
  pool.chunks(list).flat_map(chunk => copy chunk)
}

test "a pool holds what separate lists would, before and after it's cleared" (seed: u32) {
  var rng = random.new(seed), pool = Pool<Int>.new(4)
  for _ in 0..2 {
    var lists = List.filled(4, List<Int>())
    for _ in 0..rng.below(20) {
      items = List.filled_by(rng.below(block_size + 1), _ => rng.below(1000))
      pool.push_block(items, at => items[at] % 3)
      for item in items { lists[item % 3].push(item) }
    }

    for at, list in lists {
      expect items_of(pool, at) == list and pool.size_of(at) == list.size
    }

    pool.clear()
  }
}
