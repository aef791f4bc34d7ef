// Groups birdsong syllables by k-means. The same syllables in the same order, with the same known
// centres and seed, give the same repertoire on any number of threads.

pub module

import ./core/geometry
import ./core/model { final_scatter, is_scatter, nth_seed }
import ./core/repertoire { repertoire_of }
import ./core/rounds
import ./core/scatter
import ./core/seeding/seeding
import ./core/tries { best_seed }

// Four features, each from 0 to 255, such as duration, pitch, sweep and noisiness. They have equal
// weight, so scale them first.
pub type Syllable = geometry.Syllable

// The same four features, each multiplied by `steps_per_unit`.
pub type Centre = geometry.Point
pub type Coordinate = geometry.Coordinate

pub const steps_per_unit = geometry.steps_per_unit

pub type Repertoire = repertoire.Repertoire

pub type ClusterCount = Int where 1 <= it <= geometry.max_clusters
pub type ThreadCount = Int where it >= 1
pub type TryCount = Int where 1 <= it <= 100

// A centre to start from, such as one that an earlier run returned. A held one never moves, and a
// free one moves like any other.
pub data Known { centre: Centre, is_held: Bool }

pub fn Known.held(centre: Centre) -> Known { Known { centre, is_held: true } }
pub fn Known.free(centre: Centre) -> Known { Known { centre, is_held: false } }

pub data Options {
  clusters: ClusterCount = 12,  // The total, including the known ones.
  seed: Int = 0,
  max_rounds: Size = 50,         // Limits the answer. Several tries are compared once settled.
  threads: ThreadCount? = none,  // The most to work at once. By default it's one for each core.
  known: List<Known> = [],       // These take the first labels, in this order.
  with_scatter: Bool = false,    // Whether to return how well each centre fits.
  tries: TryCount = 1,           // How many seeds to try, from `seed` up. The best fit wins.
}

pub data NoSyllables {}

NoSyllables is Shown {
  fn text(self) -> Text { "there are no syllables to cluster" }
}

pub data TooManyKnown { known: Size, clusters: ClusterCount }

TooManyKnown is Shown {
  fn text(self) -> Text {
    "there are {@known} known centres, but only {@clusters.with_noun("cluster", "clusters")}"
  }
}

// Less work than this isn't worth handing to a thread.
const min_share_size = 1 << 16

pub fn cluster(syllables: [Syllable], options: Options = Options {}) -> Repertoire
    fails NoSyllables | TooManyKnown {
  claim if syllables.is_empty() {
    fails NoSyllables
  } else if options.known.size > options.clusters {
    fails TooManyKnown { known, clusters }
      and known == options.known.size
      and clusters == options.clusters
  } else {
    succeeds
  }

  // The answer is that of measuring every distance, so `threads` has no part in it.
  claim if succeeds {
    result.is_k_means(
      syllables,
      seeding.starting_centres(
        syllables,
        options.clusters,
        result.seed,
        options.known.map(each => each.centre),
      ),
      options.known.map(each => each.is_held),
      options.max_rounds,
    )
  }

  // The seed is one of the tries. None of them ends with less scatter, and no earlier one with as
  // little.
  claim if succeeds {
    winner = result.seed -% options.seed
    0 <= winner < options.tries and result.seed == nth_seed(options.seed, winner)
  }

  claim if succeeds {
    known = options.known.map(each => each.centre)
    held = options.known.map(each => each.is_held)
    own = seeding.starting_centres(syllables, options.clusters, result.seed, known)
    every nth in 0..options.tries {
      rival =
        seeding.starting_centres(syllables, options.clusters, nth_seed(options.seed, nth), known)
      final_scatter(syllables, own, held) + Int(nth < (result.seed -% options.seed))
        <= final_scatter(syllables, rival, held)
    }
  }

  // Scatter is exact, and one try doesn't measure it for a caller who doesn't ask.
  claim if options.tries == 1 and not options.with_scatter { scatter.by_cluster never called }
  claim if succeeds {
    if result.scatter is some(each) {
      options.with_scatter and is_scatter(each, syllables, result.centres)
    } else {
      not options.with_scatter
    }
  }

  // The shares are as small as they can be, without being tiny or outnumbering the threads.
  claim before rounds.run(_, _, _, _, size) {
    if options.threads is some(limit) {
      size >= 65_536
        and size * limit >= syllables.size
        and (size == 65_536 or (size - 1) * limit < syllables.size)
    } else {
      size == 65_536
    }
  }

  if syllables.is_empty() { fail NoSyllables {} }
  if options.known.size > options.clusters {
    fail TooManyKnown { known: options.known.size, clusters: options.clusters }
  }

  known = options.known.map(each => each.centre)
  held = options.known.map(each => each.is_held)
  per_share = share_size(syllables.size, options.threads)
  seed = best_seed(syllables, options.clusters, known, held, options.seed, options.tries, per_share)
  start = seeding.starting_centres(syllables, options.clusters, seed, known)
  found = rounds.run(syllables, start, held, options.max_rounds, per_share)
  sums: List<i128>? = if options.with_scatter {
    scatter.by_cluster(syllables, found.outcome.centres, found.labels, per_share)
  } else {
    none
  }

  repertoire_of(found, seed, sums)
}

// A share is done by one thread, so limiting the shares limits the threads.
fn share_size(count: Size, threads: ThreadCount?) -> Size {
  claim result >= 1
  claim if threads is some(limit) { result * limit >= count }

  if threads is some(limit) { max(min_share_size, count.ceil_div(limit)) } else { min_share_size }
}
