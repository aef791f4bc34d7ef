// The rules in NOTES.md, as claims about calls of `cluster`. They follow from its own claim, but
// are worded without core/model.stet, so that a slip in the model would break one of them.

import ./birdsong { Centre, Options, Repertoire, Syllable, ThreadCount, cluster }
import ./core/model { are_labelled, beats, count_part, is_held, label_of, next_centre, total }
import ./core/seeding { starting_centres }

pub proof fn threads_change_nothing(
  syllables: [Syllable],
  options: Options,
  threads: ThreadCount?,
) {
  claim if cluster(syllables, options) returns a
      and cluster(syllables, Options { ..options, threads }) returns b {
    a.labels == b.labels
      and a.centres == b.centres
      and a.sizes == b.sizes
      and a.rounds == b.rounds
      and a.is_settled == b.is_settled
      and a.scatter == b.scatter
  }

  if cluster(syllables, options) returns a
      and cluster(syllables, Options { ..options, threads }) returns b {
    there_is_one_answer(
      a,
      b,
      syllables,
      starting_centres(
        syllables,
        options.clusters,
        options.seed,
        options.known.map(each => each.centre),
      ),
      options.known.map(each => each.is_held),
      options.max_rounds,
    )
  }
}

// No centre is nearer to a syllable than its own, and none with a lower label is as near.
pub proof fn labels_are_nearest(syllables: [Syllable], options: Options, at: Size, other: Size) {
  require at < syllables.size, other < options.clusters
  claim if cluster(syllables, options) returns found {
    own = squared(syllables[at], found.centres[found.labels[at]])
    rival = squared(syllables[at], found.centres[other])
    own < rival or (own == rival and found.labels[at] <= other)
  }

  if cluster(syllables, options) returns found {
    label = found.labels[at]
    prove label == label_of(syllables[at], found.centres)
    prove label == other or beats(syllables[at], found.centres, label, other)
    unfold model.squared(syllables[at], found.centres[label])
    unfold model.squared(syllables[at], found.centres[other])
  }
}

// Every syllable has a label, and is counted once, in that cluster's size.
pub proof fn sizes_count_the_labels(syllables: [Syllable], options: Options, label: Size) {
  require label < options.clusters
  claim if cluster(syllables, options) returns found {
    found.labels.size == syllables.size
      and found.centres.size == options.clusters
      and found.sizes.size == options.clusters
      and (every each in found.labels { each < options.clusters })
      and found.sizes[label] == found.labels.count(each => each == label)
  }

  if cluster(syllables, options) returns found {
    totals_go_by_label(syllables, found.centres, found.labels, label, 0)
  }
}

// Once a run has settled, each centre that isn't held is within half a step of the mean of its
// syllables.
pub proof fn settled_centres_are_means(
  syllables: [Syllable],
  options: Options,
  label: Size,
  f: Size,
) {
  require label < options.clusters, not holds(options, label), f < 4
  claim if cluster(syllables, options) returns found
      and found.is_settled
      and found.sizes[label] > 0 {
    size = found.sizes[label]
    -size
      < 2 * (found.centres[label][f] * size - 64 * feature_sum(syllables, found.labels, label, f))
      <= size
  }

  if cluster(syllables, options) returns found and found.is_settled and found.sizes[label] > 0 {
    totals_go_by_label(syllables, found.centres, found.labels, label, f)
    held = options.known.map(each => each.is_held)
    prove found.centres[label] == next_centre(syllables, found.centres, held, label)
    next_centre_is_rounded(syllables, found.centres, held, label, f)
  }
}

// A run stops at its cap only if it hasn't settled by then.
pub proof fn runs_keep_to_their_cap(syllables: [Syllable], options: Options) {
  claim if cluster(syllables, options) returns found {
    found.rounds <= options.max_rounds and (found.is_settled or found.rounds == options.max_rounds)
  }
}

spec fn holds(options: Options, label: Int) -> Bool {
  0 <= label < options.known.size and options.known[label].is_held
}

spec fn squared(syllable: Syllable, centre: Centre) -> Int {
  var sum = 0
  for f in 0..4 {
    sum += (64 * syllable[f] - centre[f]) * (64 * syllable[f] - centre[f])
  }

  sum
}

spec fn feature_sum(syllables: [Syllable], labels: [u8], label: Int, f: Int) -> Int {
  require labels.size == syllables.size, 0 <= f < 4

  range_list(0, labels.size).sum(at => if labels[at] == label { syllables[at][f] } else { 0 })
}

proof fn there_is_one_answer(
  a: Repertoire,
  b: Repertoire,
  syllables: [Syllable],
  start: [Centre],
  held: [Bool],
  max_rounds: Int,
) {
  require a.is_k_means(syllables, start, held, max_rounds),
    b.is_k_means(syllables, start, held, max_rounds)
  claim a.labels == b.labels,
    a.centres == b.centres,
    a.sizes == b.sizes,
    a.rounds == b.rounds,
    a.is_settled == b.is_settled
}

proof fn totals_go_by_label(
  syllables: [Syllable],
  centres: [Centre],
  labels: [u8],
  label: Int,
  f: Int,
) {
  require are_labelled(syllables, centres, labels), 0 <= f < 4
  decreases labels.size
  claim total(syllables, centres, label, count_part) == labels.count(each => each == label)
  claim total(syllables, centres, label, f) == feature_sum(syllables, labels, label, f)

  last = labels.size - 1
  if last >= 0 {
    totals_go_by_label(syllables[..last], centres, labels[..last], label, f)
  }
}

proof fn next_centre_is_rounded(
  syllables: [Syllable],
  centres: [Centre],
  held: [Bool],
  label: Int,
  f: Int,
) {
  spec size = total(syllables, centres, label, count_part)

  require 0 <= f < 4, size > 0, not is_held(held, label)

  claim -size
    < 2 * (
      next_centre(syllables, centres, held, label)[f] * size
        - 64 * total(syllables, centres, label, f)
    )
    <= size
}
