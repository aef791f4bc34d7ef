// The answer, as a caller gets it.

import ./geometry { Point, Syllable }
import ./model { are_labelled }
import ./search { Clustering, Outcome }

pub data Repertoire {
  labels: List<u8>,  // For each syllable, the index of its nearest centre.
  centres: List<Point>,
  sizes: List<Size>,  // For each centre, how many syllables have its label.
  rounds: Size,       // How many times the centres moved.
  is_settled: Bool,   // False if another round would move them again.
  measured: Size,     // How many times a syllable's distances were measured, and not skipped.
  seed: Int = 0,      // One try with this seed gives this repertoire.

  // For each centre, the sum of its syllables' squared distances from it, in squared steps. It's
  // none unless it was asked for.
  scatter: List<i128>? = none,
}

pub fn repertoire_of(take found: Clustering, seed: Int, take scatter: List<i128>?) -> Repertoire {
  Clustering { outcome, labels } = take found
  Outcome { centres, sizes, rounds, is_settled, measured } = take outcome
  Repertoire { labels, centres, sizes, rounds, is_settled, measured, seed, scatter }
}

// This is the answer that measuring every distance in every round gives.
pub spec fn Repertoire.is_k_means(
  self,
  syllables: [Syllable],
  start: [Point],
  held: [Bool],
  max_rounds: Int,
) -> Bool {
  @has_true_centres(syllables, start, held, max_rounds)
    and are_labelled(syllables, @centres, @labels)
}

pub spec fn Repertoire.has_true_centres(
  self,
  syllables: [Syllable],
  start: [Point],
  held: [Bool],
  max_rounds: Int,
) -> Bool {
  outcome = Outcome {
    centres: @centres,
    sizes: @sizes,
    rounds: @rounds,
    is_settled: @is_settled,
    measured: @measured,
  }

  outcome.has_true_centres(syllables, start, held, max_rounds)
}
