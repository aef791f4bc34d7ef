// Runs the rounds of k-means, by whichever of the two methods suits the song. In both, each thread
// keeps its own sums for its share of the syllables, and they're merged when the round ends.

import ./geometry { Point, Syllable }
import ./model { held_of }
import ./request { Known }
import ./search { Clustering }
import ./sorted/grid
import ./sorted/sorted
import ./unsorted/unsorted

// `start` begins with the known centres, of which the held ones never move.
pub fn run(
  syllables: [Syllable],
  start: [Point],
  known: [Known],
  max_rounds: Size,
  share_size: Size,
) -> Clustering {
  require share_size >= 1
  proved require start.size >= 1
  claim result.is_k_means(syllables, start, held_of(known), max_rounds)

  if grid.is_worth_sorting(syllables, start.size) {
    sorted.run(syllables, start, known, max_rounds, share_size)
  } else {
    unsorted.run(syllables, start, known, max_rounds, share_size)
  }
}
