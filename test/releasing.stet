// What the tests and the scripts share for making a release.
import nested { Cube, Grain, Release }

// Releases with the headline, if there is one.
pub fn release_of(edit cube: Cube, grain: Grain, threshold: Int, headline: Grain?) -> Release {
  kept = headline else return cube.release(grain, threshold)
  cube.release_with_headline(grain, threshold, kept)
}
