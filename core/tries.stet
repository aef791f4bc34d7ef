// Tries several seeds, to find the one that leads to the best fit. Only the least total scatter is
// kept, so many tries need no more memory at once than the largest of them.

part proofs/tries

import ./geometry { Syllable }
import ./model { centres_of, final_scatter, held_of, nth_seed, settled_centres_stay }
import ./request { Options }
import ./rounds
import ./scatter
import ./search { Clustering }
import ./seeding/seeding { starting_centres }

// A try is judged once it has settled. If it were judged at the caller's cap, the cap would decide
// the winner, and stopping and going on could end somewhere other than one longer run does.
const no_cap: Size = 1 << 56

// A tie goes to the earliest try.
pub fn best_seed(syllables: [Syllable], options: Options, share_size: Size) -> Int {
  require syllables.size >= 1, options.known.size <= options.clusters
  claim is_best_seed(result, syllables, options)

  // With no new clusters, every try would tie.
  if options.tries == 1 or options.known.size == options.clusters { return options.seed }

  var best: Size = 0, least = i128.max_value()
  for nth in 0..options.tries {
    invariant if nth == 0 { best == 0 and least == i128.max_value() } else { best < nth }
    invariant nth == 0 or least == fit_of(syllables, options, nth_seed(options.seed, best))
    invariant every earlier in 0..nth {
      least + Int(earlier < best) <= fit_of(syllables, options, nth_seed(options.seed, earlier))
    }

    fit = settled_scatter(syllables, options, options.seed +% nth, share_size)
    if fit < least { (best, least) = (nth, fit) }

    // No later try could beat a perfect fit.
    if fit == 0 { break }
  }

  options.seed +% best
}

fn settled_scatter(syllables: [Syllable], options: Options, seed: Int, share_size: Size) -> i128 {
  require syllables.size >= 1, options.known.size <= options.clusters
  claim result == fit_of(syllables, options, seed)

  start = starting_centres(syllables, options.clusters, seed, options.known)
  Clustering { outcome, labels } = rounds.run(syllables, start, options.known, no_cap, share_size)
  proof if outcome.is_settled {
    settled_centres_stay(syllables, start, held_of(options.known), outcome.rounds, no_cap)
  }

  scatter.by_cluster(syllables, outcome.centres, labels, share_size).sum()
}
