// Puts the package's values in the plain version's terms.

import birdsong { Options, Repertoire, Syllable }
import ../core/geometry { Point }
import ./plain
import ./plain_seeding

pub fn plain_centres(centres: [Point]) -> List<[Int; 4]> {
  centres.map(c => [Int(c[0]), Int(c[1]), Int(c[2]), Int(c[3])])
}

pub fn answer_of(found: Repertoire) -> plain.Answer {
  plain.Answer {
    labels: found.labels,
    centres: plain_centres(found.centres),
    sizes: found.sizes.map(size => Int(size)),
    rounds: found.rounds,
    is_settled: found.is_settled,
  }
}

// What the plain versions give for one try with this seed and cap.
pub fn plain_run(syllables: [Syllable], options: Options, seed: Int, cap: Int) -> plain.Answer {
  (known, held) = (options.known.map(each => each.centre), options.known.map(each => each.is_held))
  start = plain_seeding.starting_centres(syllables, options.clusters, seed, known)
  plain.k_means(syllables, plain_centres(start), held, cap)
}

// The earliest of the tries' seeds whose plain run settles with the least scatter in all.
pub fn plain_best_seed(syllables: [Syllable], options: Options) -> Int {
  if options.tries == 1 { return options.seed }

  var seed = options.seed, best = options.seed, least = i128.max_value()
  for _ in 0..options.tries {
    settled = plain_run(syllables, options, seed, Int.max_value())
    total = plain.scatter(syllables, settled).sum()
    if total < least { (best, least) = (seed, total) }
    seed = if seed == Int.max_value() { Int.min_value() } else { seed + 1 }
  }

  best
}
