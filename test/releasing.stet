// What the tests and the scripts share for making a release, and for counting what it hides.
import nested { Cube, Grain, Release }

// Releases with the headline, if there is one.
pub fn release_of(edit cube: Cube, grain: Grain, threshold: Int, headline: Grain?) -> Release {
  kept = headline else return cube.release(grain, threshold)
  cube.release_with_headline(grain, threshold, kept)
}

pub data Outcome {
  time: Duration,
  lines: Int,
  small: Int = 0,
  // The hidden lines that aren't small, and how many of those are top totals.
  cover: Int = 0,
  lost_top_totals: Int = 0,
  // The shown lines' records, added up.
  shown_records: Int = 0,
  // How many top totals are shown, for each classification.
  top_totals: List<Int>,
}

pub fn Outcome.hidden(self) -> Int { @small + @cover }

Outcome is Shown {
  fn text(self) -> Text {
    "{@time.ms()} ms for {@lines} lines, with {@small} small and {@cover} more hidden"
  }
}

// Releases with a threshold of 3, and checks each line against the cube. Each of `top_grains` keeps
// just the first level of one classification.
pub fn checked_release(
  edit cube: Cube,
  grain: Grain,
  headline: Grain?,
  top_grains: [Grain],
) -> Outcome {
  threshold = 3
  start = Clock.monotonic()
  release = release_of(edit cube, grain, threshold, headline)
  var outcome = Outcome {
    time: Clock.monotonic() - start,
    lines: release.lines.size,
    top_totals: List.filled(top_grains.size, 0),
  }

  for line in release.lines {
    total = cube.table(line.grain).total(line.key)
    if line.total is some(shown) {
      if shown != total or total.records < threshold { panic("a line is shown wrongly") }
      outcome.shown_records += total.records
      if top_grains.find(line.grain) is some(at) { outcome.top_totals[at] += 1 }
    } else if headline is some(kept) and kept.covers(line.grain) {
      panic("a line of the headline is hidden")
    } else if total.records < threshold {
      outcome.small += 1
    } else {
      outcome.cover += 1
      if top_grains.has(line.grain) { outcome.lost_top_totals += 1 }
    }
  }

  outcome
}
