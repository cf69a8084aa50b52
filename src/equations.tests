import random
import ./plain_reader { Reader }

const block_count = 12

fn block_at(number: Int) -> BlockId { BlockId { line: LineId(number) } }

fn total_at(number: Int) -> TotalId { TotalId { line: LineId(number) } }

// Whether the plain reader can get the sum of these blocks from the totals that aren't hidden.
fn plainly_follows(
  blocks: [BlockId],
  sums: [(TotalId, List<BlockId>)],
  hidden: Set<TotalId>,
) -> Bool {
  var reader = Reader(block_count)
  for (total, own) in sums {
    if not hidden.has(total) { reader.learn(own.map(block => Int(block.line))) }
  }

  reader.can_work_out(blocks.map(block => Int(block.line)))
}

// A few ways of dividing all the blocks into totals.
fn any_sums(edit rng: random.Rng) -> List<(TotalId, List<BlockId>)> {
  var sums = Map<TotalId, List<BlockId>>()
  for way in 0..rng.between(1, 4) {
    total_count = rng.between(1, 6)
    for block in 0..block_count {
      sums.get_or_insert(total_at(10 * way + rng.below(total_count)), []).push(block_at(block))
    }
  }

  sums.into_list()
}

test "as totals are hidden and shown, just what the plain reader can get is given away" (
  seed: u32,
) {
  set_time_limit(120s)
  var rng = random.new(seed)
  sums = any_sums(edit rng)
  var equations = Equations(sums, Int.max_value()), hidden = Set<TotalId>()
  targets = List.filled_by(8, _ => {
    Set.of(List.filled_by(rng.between(1, 3), _ => block_at(rng.below(block_count)))).keys()
  })

  var followed = targets.map(_ => false), at_risk = equations.tied_blocks()
  for _ in 0..10 {
    for at, blocks in targets {
      follows = plainly_follows(blocks, sums, hidden)
      expect equations.can_work_out(blocks) == follows
      expect not follows or followed[at] or blocks.any(block => at_risk.has(block))
      followed[at] = follows

      changes = equations.changes_for(blocks)
      expect (changes is none) == follows
      if changes is some(found) {
        expect change_in(blocks, found) != 0
        expect sums.all(((total, own)) => hidden.has(total) or change_in(own, found) == 0)
      }
    }

    (total, _) = sums[rng.below(sums.size)]
    if hidden.swap_remove(total) {
      at_risk = equations.show(total)
    } else {
      hidden.add(total)
      equations.hide(total)
      at_risk = []
    }
  }
}

fn change_in(blocks: [BlockId], changes: [(BlockId, i32)]) -> Int {
  changes.sum(((block, by)) => if blocks.has(block) { Int(by) } else { 0 })
}

test "solving stops at its limit of steps" {
  sums: List<(TotalId, List<BlockId>)> = [
    (total_at(0), [block_at(0), block_at(1)]),
    (total_at(1), [block_at(1), block_at(2)]),
  ]
  expect Equations(sums, 2) fails TooHard {}
  expect Equations(sums, 20) succeeds
}
