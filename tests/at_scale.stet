// Compares the optimized package with the plain version, on real threads. Tests can't, since they
// run parallel loops in order. test/plain.sh runs this.

import birdsong { Options, Syllable }
import random
import birdsong/simulated
import ./compare { answer_of, plain_centres }
import ./plain
import ./plain_seeding

data Mismatch { name: Text, threads: Int }

fn check(name: Str, syllables: [Syllable], options: Options) {
  start = plain_seeding.starting_centres(syllables, options.clusters, options.seed)
  expected = plain.k_means(syllables, plain_centres(start), options.max_rounds)
  for threads in [1, 2, 3, 7, 1000] {
    found = birdsong.cluster(syllables, Options { ..options, threads })
    if answer_of(found) != expected { fail Mismatch { name, threads } }
  }

  Console.print("{name}: the same after {expected.rounds.with_noun("round", "rounds")}")
}

// Each feature is 0, 85, 170 or 255, so many syllables are equally far from two centres.
fn coarse_song(count: Size) -> List<Syllable> {
  var rng = random.new(1)
  List.filled_by(count, _ => ((u32.wrap(rng.next()) & 0x0303_0303) * 85).le_bytes())
}

fn main() {
  check("fifty million", simulated.song(50_000_000, seed: 1), Options { seed: 1 })

  // These sums don't fit in 32 bits.
  check("the loudest", List.filled(50_000_000, [255; 4]), Options { clusters: 1 })

  for clusters in [2, 12, 16, 17, 256] {
    options = Options { clusters, seed: clusters, max_rounds: if clusters < 256 { 100 } else { 6 } }
    check("{clusters} clusters of a song", simulated.song(300_007, seed: clusters), options)
    check("{clusters} clusters with ties", coarse_song(300_007), options)
  }
}
