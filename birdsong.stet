// Groups birdsong syllables by k-means. The same syllables in the same order, with the same known
// centres and seed, give the same repertoire on any number of threads.

pub module

part core/proofs/birdsong

import ./core/geometry
import ./core/model { held_of, is_scatter }
import ./core/repertoire { repertoire_of }
import ./core/request
import ./core/rounds
import ./core/scatter
import ./core/seeding/seeding { starting_centres }
import ./core/tries { best_seed, is_best_seed }

// Four features, each from 0 to 255, such as duration, pitch, sweep and noisiness. They have equal
// weight, so scale them first.
pub type Syllable = geometry.Syllable

// The same four features, each multiplied by `steps_per_unit`.
pub type Centre = geometry.Point
pub type Coordinate = geometry.Coordinate

pub const steps_per_unit = geometry.steps_per_unit

pub type Repertoire = repertoire.Repertoire

pub type Options = request.Options
pub type Known = request.Known
pub type ClusterCount = request.ClusterCount
pub type ThreadCount = request.ThreadCount
pub type TryCount = request.TryCount

pub data NoSyllables {}

NoSyllables is Shown {
  fn text(self) -> Text { "there are no syllables to cluster" }
}

pub data TooManyKnown { known: Size, clusters: ClusterCount }

TooManyKnown is Shown {
  fn text(self) -> Text {
    "there are {@known} known centres, but only {@clusters.with_noun("cluster", "clusters")}"
  }
}

// Less work than this isn't worth handing to a thread.
const min_share_size = 1 << 16

// Finds the repertoire of a song. It chooses the best seed, starts the centres from it, and runs
// the rounds until they settle or reach the cap.
pub fn cluster(syllables: [Syllable], options: Options = Options {}) -> Repertoire
    fails NoSyllables | TooManyKnown {
  claim if syllables.is_empty() {
    fails NoSyllables
  } else if options.known.size > options.clusters {
    fails TooManyKnown { known, clusters }
      and known == options.known.size
      and clusters == options.clusters
  } else {
    succeeds
  }

  // The answer is that of measuring every distance, so `threads` has no part in it.
  claim if succeeds {
    start = starting_centres(syllables, options.clusters, result.seed, options.known)
    result.is_k_means(syllables, start, held_of(options.known), options.max_rounds)
  }

  claim if succeeds { is_best_seed(result.seed, syllables, options) }
  claim if succeeds { has_scatter_if_asked(result, syllables, options) }
  claim if options.tries == 1 and not options.with_scatter { scatter.by_cluster never called }
  claim before rounds.run(_, _, _, _, size) { is_share_size(size, syllables.size, options.threads) }

  if syllables.is_empty() { fail NoSyllables {} }
  if options.known.size > options.clusters {
    fail TooManyKnown { known: options.known.size, clusters: options.clusters }
  }

  per_share = share_size(syllables.size, options.threads)
  seed = best_seed(syllables, options, per_share)
  start = starting_centres(syllables, options.clusters, seed, options.known)
  found = rounds.run(syllables, start, options.known, options.max_rounds, per_share)
  sums: List<i128>? = if options.with_scatter {
    scatter.by_cluster(syllables, found.outcome.centres, found.labels, per_share)
  } else {
    none
  }

  repertoire_of(found, seed, sums)
}

// A share is done by one thread, so limiting the shares limits the threads.
fn share_size(count: Size, threads: ThreadCount?) -> Size {
  claim result >= 1
  claim if threads is some(limit) { result * limit >= count }

  if threads is some(limit) { max(min_share_size, count.ceil_div(limit)) } else { min_share_size }
}
