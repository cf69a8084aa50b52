// Compares the time that releases of the same records take, when they're classified in two ways.
import ./made_up { even_cube, even_layout }

pub data Job { name: Text, trees: List<List<Int>>, records: List<List<Int>> }

// The same job, with its classifications in this order.
pub fn Job.reordered(self, order: [Int]) -> Job {
  Job {
    name: "{@name}, in the order {order}",
    trees: order.map(at => @trees[at]),
    records: @records.map(record => order.map(at => record[at])),
  }
}

fn Job.time(self) -> Duration {
  layout = even_layout(@trees)
  var cube = even_cube(layout, @records)
  start = Clock.monotonic()
  _ = cube.release(layout.finest(), 3)
  Clock.monotonic() - start
}

// Whether the job takes at most twice as long as the other. A busy machine only ever adds to a
// time, so each is the least of up to five.
pub fn Job.keeps_pace_with(self, other: Job) -> Bool {
  var own = 24h, others = 24h
  for _ in 0..5 {
    (own, others) = (min(own, @time()), min(others, other.time()))
    if own <= others * 2 { break }
  }

  Console.print("{own} for {@name}, and {others} for {other.name}")
  own <= others * 2
}
