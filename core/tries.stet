// Tries several seeds, to find the one that leads to the best fit. Only the least total scatter is
// kept, so many tries need no more memory at once than the largest of them.

import ./geometry { Point, Syllable }
import ./model { final_scatter, nth_seed, settled_centres_stay }
import ./rounds
import ./scatter
import ./search { Clustering }
import ./seeding/seeding { starting_centres }

// A try is judged once it has settled. If it were judged at the caller's cap, the cap would decide
// the winner, and stopping and going on could end somewhere other than one longer run does.
const no_cap: Size = 1 << 56

// Tries `count` seeds, from `first` up. A tie goes to the earliest.
pub fn best_seed(
  syllables: [Syllable],
  clusters: Size,
  known: [Point],
  held: [Bool],
  first: Int,
  count: Size,
  share_size: Size,
) -> Int {
  require syllables.size >= 1, clusters >= 1, known.size <= clusters, count >= 1
  claim 0 <= (result -% first) < count and result == nth_seed(first, result -% first)
  claim every nth in 0..count {
    final_scatter(syllables, starting_centres(syllables, clusters, result, known), held)
        + Int(nth < (result -% first))
      <= final_scatter(
        syllables,
        starting_centres(syllables, clusters, nth_seed(first, nth), known),
        held,
      )
  }

  // With no new clusters, every try would tie.
  if count == 1 or known.size == clusters { return first }

  var best: Size = 0, least = i128.max_value()
  for nth in 0..count {
    invariant if nth == 0 { best == 0 and least == i128.max_value() } else { best < nth }
    invariant nth == 0
      or least == final_scatter(
        syllables,
        starting_centres(syllables, clusters, nth_seed(first, best), known),
        held,
      )
    invariant every earlier in 0..nth {
      least + Int(earlier < best) <= final_scatter(
        syllables,
        starting_centres(syllables, clusters, nth_seed(first, earlier), known),
        held,
      )
    }

    start = starting_centres(syllables, clusters, first +% nth, known)
    fit = settled_scatter(syllables, start, held, share_size)
    if fit < least { (best, least) = (nth, fit) }

    // No later try could beat a perfect fit.
    if fit == 0 { break }
  }

  first +% best
}

fn settled_scatter(syllables: [Syllable], start: [Point], held: [Bool], share_size: Size) -> i128 {
  proved require start.size >= 1
  claim result == final_scatter(syllables, start, held)

  Clustering { outcome, labels } = rounds.run(syllables, start, held, no_cap, share_size)
  proof if outcome.is_settled {
    settled_centres_stay(syllables, start, held, outcome.rounds, no_cap)
  }

  scatter.by_cluster(syllables, outcome.centres, labels, share_size).sum()
}
