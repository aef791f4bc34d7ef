// The rules in NOTES.md, as claims about calls of `cluster`. They follow from its own claim, but
// are worded without core/model.stet, so that a slip in the model would break one of them.

import ./birdsong { Centre, Options, Repertoire, Syllable, ThreadCount, cluster }
import ./core/model {
  are_labelled, beats, centres_after, count_part, final_scatter, held_of, is_held, is_settled_after,
  label_of, next_centre, nth_seed, scatter_of, settled_centres_stay, total,
}
import ./core/seeding/seeding { starting_centres }

pub proof fn threads_change_nothing(
  syllables: [Syllable],
  options: Options,
  threads: ThreadCount?,
) {
  claim if cluster(syllables, options) returns a
      and cluster(syllables, Options { ..options, threads }) returns b {
    a.labels == b.labels
      and a.centres == b.centres
      and a.sizes == b.sizes
      and a.rounds == b.rounds
      and a.is_settled == b.is_settled
      and a.scatter == b.scatter
      and a.seed == b.seed
  }

  if cluster(syllables, options) returns a
      and cluster(syllables, Options { ..options, threads }) returns b {
    // Both runs start from the same centres.
    the_same_seed_wins(syllables, options, Options { ..options, threads })
    there_is_one_answer(
      a,
      b,
      syllables,
      starting_centres(syllables, options.clusters, a.seed, options.known),
      held_of(options.known),
      options.max_rounds,
    )
  }
}

// The whole answer is the winning seed's own, even the count of distances measured.
pub proof fn the_answer_is_that_of_one_try(syllables: [Syllable], options: Options) {
  claim if cluster(syllables, options) returns best
      and cluster(syllables, Options { ..options, seed: best.seed, tries: 1 }) returns alone {
    best == alone
  }
}

// The two runs may differ in their threads and caps, and in whether they ask for scatter.
pub proof fn the_same_seed_wins(syllables: [Syllable], first: Options, second: Options) {
  require first.clusters == second.clusters, first.known == second.known
  require first.seed == second.seed, first.tries == second.tries
  claim if cluster(syllables, first) returns a and cluster(syllables, second) returns b {
    a.seed == b.seed
  }
}

// Running one of the tries by hand until it settles never finds a better fit than a settled answer
// has, and finds a worse one if that try came before the winner.
pub proof fn no_try_fits_better(
  syllables: [Syllable],
  options: Options,
  nth: Int,
  max_rounds: Size,
) {
  spec by_hand = Options { ..options, seed: options.seed +% nth, tries: 1, max_rounds }

  require 0 <= nth < options.tries

  claim if cluster(syllables, options) returns best
      and cluster(syllables, by_hand) returns other
      and best.is_settled
      and other.is_settled
      and best.scatter is some(own)
      and other.scatter is some(rival) {
    own.sum() < rival.sum() or (own.sum() == rival.sum() and (best.seed -% options.seed) <= nth)
  }

  if cluster(syllables, options) returns _ and cluster(syllables, by_hand) returns other {
    settled_scatter_is_final(syllables, options)
    settled_scatter_is_final(syllables, by_hand)
    prove other.seed == nth_seed(options.seed, nth)
  }
}

// No centre is nearer to a syllable than its own, and none with a lower label is as near.
pub proof fn labels_are_nearest(syllables: [Syllable], options: Options, at: Size, other: Size) {
  require at < syllables.size, other < options.clusters
  claim if cluster(syllables, options) returns found {
    own = squared(syllables[at], found.centres[found.labels[at]])
    rival = squared(syllables[at], found.centres[other])
    own < rival or (own == rival and found.labels[at] <= other)
  }

  if cluster(syllables, options) returns found {
    label = found.labels[at]
    prove label == label_of(syllables[at], found.centres)
    prove label == other or beats(syllables[at], found.centres, label, other)
    unfold model.squared(syllables[at], found.centres[label])
    unfold model.squared(syllables[at], found.centres[other])
  }
}

// Every syllable has a label, and is counted once, in that cluster's size.
pub proof fn sizes_count_the_labels(syllables: [Syllable], options: Options, label: Size) {
  require label < options.clusters
  claim if cluster(syllables, options) returns found {
    found.labels.size == syllables.size
      and found.centres.size == options.clusters
      and found.sizes.size == options.clusters
      and (every each in found.labels { each < options.clusters })
      and found.sizes[label] == found.labels.count(each => each == label)
  }

  if cluster(syllables, options) returns found {
    totals_go_by_label(syllables, found.centres, found.labels, label, 0)
  }
}

// Once a run has settled, each centre that isn't held is within half a step of the mean of its
// syllables.
pub proof fn settled_centres_are_means(
  syllables: [Syllable],
  options: Options,
  label: Size,
  f: Size,
) {
  require label < options.clusters, not holds(options, label), f < 4
  claim if cluster(syllables, options) returns found
      and found.is_settled
      and found.sizes[label] > 0 {
    size = found.sizes[label]
    -size
      < 2 * (found.centres[label][f] * size - 64 * feature_sum(syllables, found.labels, label, f))
      <= size
  }

  if cluster(syllables, options) returns found and found.is_settled and found.sizes[label] > 0 {
    totals_go_by_label(syllables, found.centres, found.labels, label, f)
    held = held_of(options.known)
    prove found.centres[label] == next_centre(syllables, found.centres, held, label)
    next_centre_is_rounded(syllables, found.centres, held, label, f)
  }
}

// A run stops at its cap only if it hasn't settled by then.
pub proof fn runs_keep_to_their_cap(syllables: [Syllable], options: Options) {
  claim if cluster(syllables, options) returns found {
    found.rounds <= options.max_rounds and (found.is_settled or found.rounds == options.max_rounds)
  }
}

// A held centre comes back as it was given, under the same label. So does a free one, if there were
// no rounds.
pub proof fn held_centres_come_back(syllables: [Syllable], options: Options, label: Size) {
  require label < options.known.size
  claim if cluster(syllables, options) returns found
      and (holds(options, label) or found.rounds == 0) {
    found.centres[label] == options.known[label].centre
  }

  if cluster(syllables, options) returns found and holds(options, label) {
    start = starting_centres(syllables, options.clusters, found.seed, options.known)
    held_centres_stay(syllables, start, held_of(options.known), found.rounds, label)
  }
}

pub proof fn holding_all_takes_no_rounds(syllables: [Syllable], options: Options) {
  require every label in 0..options.clusters { holds(options, label) }
  claim if cluster(syllables, options) returns found { found.is_settled and found.rounds == 0 }

  if cluster(syllables, options) returns found {
    start = starting_centres(syllables, options.clusters, found.seed, options.known)
    prove is_settled_after(syllables, start, held_of(options.known), 0)
  }
}

// Giving all of a run's centres back, with the same ones held, is as good as never having stopped.
// The second run may have any seed, and any number of tries and threads.
pub proof fn stopping_loses_nothing(
  syllables: [Syllable],
  first: Options,
  second: Options,
  max_rounds: Size,
) {
  require max_rounds == first.max_rounds + second.max_rounds, second.clusters == first.clusters
  require every label in 0..first.clusters { holds(second, label) == holds(first, label) }
  claim if cluster(syllables, first) returns stopped
      and gives_back(second, stopped.centres)
      and cluster(syllables, second) returns resumed
      and cluster(syllables, Options { ..first, max_rounds }) returns whole {
    resumed.labels == whole.labels
      and resumed.centres == whole.centres
      and resumed.sizes == whole.sizes
      and resumed.is_settled == whole.is_settled
      and stopped.rounds + resumed.rounds == whole.rounds
  }

  if cluster(syllables, first) returns stopped
      and gives_back(second, stopped.centres)
      and cluster(syllables, second) returns resumed
      and cluster(syllables, Options { ..first, max_rounds }) returns whole {
    the_same_seed_wins(syllables, first, Options { ..first, max_rounds })
    start = starting_centres(syllables, first.clusters, stopped.seed, first.known)
    runs_join(
      stopped,
      resumed,
      whole,
      syllables,
      start,
      held_of(first.known),
      held_of(second.known),
      first.max_rounds,
      second.max_rounds,
    )
  }
}

// Scatter is the sum of the squared distances to the returned centre, from the syllables with its
// label.
pub proof fn scatter_is_exact(syllables: [Syllable], options: Options, label: Size) {
  require label < options.clusters, options.with_scatter
  claim if cluster(syllables, options) returns found {
    found.scatter is some(sums)
      and sums.size == options.clusters
      and sums[label] == squared_sum(syllables, found.labels, label, found.centres[label])
  }

  if cluster(syllables, options) returns found {
    scatter_goes_by_label(syllables, found.centres, found.labels, label)
  }
}

spec fn gives_back(options: Options, centres: [Centre]) -> Bool {
  options.known.size == centres.size
    and every label in 0..centres.size { options.known[label].centre == centres[label] }
}

spec fn holds(options: Options, label: Int) -> Bool {
  0 <= label < options.known.size and options.known[label].is_held
}

spec fn squared(syllable: Syllable, centre: Centre) -> Int {
  var sum = 0
  for f in 0..4 {
    sum += (64 * syllable[f] - centre[f]) * (64 * syllable[f] - centre[f])
  }

  sum
}

spec fn feature_sum(syllables: [Syllable], labels: [u8], label: Int, f: Int) -> Int {
  require labels.size == syllables.size, 0 <= f < 4

  range_list(0, labels.size).sum(at => if labels[at] == label { syllables[at][f] } else { 0 })
}

spec fn squared_sum(syllables: [Syllable], labels: [u8], label: Int, centre: Centre) -> Int {
  require labels.size == syllables.size

  range_list(0, labels.size)
    .sum(at => if labels[at] == label { squared(syllables[at], centre) } else { 0 })
}

proof fn there_is_one_answer(
  a: Repertoire,
  b: Repertoire,
  syllables: [Syllable],
  start: [Centre],
  held: [Bool],
  max_rounds: Int,
) {
  require a.is_k_means(syllables, start, held, max_rounds),
    b.is_k_means(syllables, start, held, max_rounds)
  claim a.labels == b.labels,
    a.centres == b.centres,
    a.sizes == b.sizes,
    a.rounds == b.rounds,
    a.is_settled == b.is_settled
}

proof fn totals_go_by_label(
  syllables: [Syllable],
  centres: [Centre],
  labels: [u8],
  label: Int,
  f: Int,
) {
  require are_labelled(syllables, centres, labels), 0 <= f < 4
  decreases labels.size
  claim total(syllables, centres, label, count_part) == labels.count(each => each == label)
  claim total(syllables, centres, label, f) == feature_sum(syllables, labels, label, f)

  last = labels.size - 1
  if last >= 0 {
    totals_go_by_label(syllables[..last], centres, labels[..last], label, f)
  }
}

proof fn next_centre_is_rounded(
  syllables: [Syllable],
  centres: [Centre],
  held: [Bool],
  label: Int,
  f: Int,
) {
  spec size = total(syllables, centres, label, count_part)

  require 0 <= f < 4, size > 0, not is_held(held, label)

  claim -size
    < 2 * (
      next_centre(syllables, centres, held, label)[f] * size
        - 64 * total(syllables, centres, label, f)
    )
    <= size
}

proof fn scatter_goes_by_label(syllables: [Syllable], centres: [Centre], labels: [u8], label: Int) {
  require are_labelled(syllables, centres, labels), 0 <= label < centres.size
  decreases labels.size
  claim scatter_of(syllables, centres, label)
    == squared_sum(syllables, labels, label, centres[label])

  last = labels.size - 1
  if last >= 0 {
    scatter_goes_by_label(syllables[..last], centres, labels[..last], label)
    unfold model.squared(syllables[last], centres[label])
  }
}

proof fn settled_scatter_is_final(syllables: [Syllable], options: Options) {
  claim if cluster(syllables, options) returns found
      and found.is_settled
      and found.scatter is some(sums) {
    start = starting_centres(syllables, options.clusters, found.seed, options.known)
    sums.sum() == final_scatter(syllables, start, held_of(options.known))
  }

  if cluster(syllables, options) returns found and found.is_settled {
    start = starting_centres(syllables, options.clusters, found.seed, options.known)
    settled_centres_stay(syllables, start, held_of(options.known), found.rounds, 1 << 56)
  }
}

proof fn held_centres_stay(
  syllables: [Syllable],
  start: [Centre],
  held: [Bool],
  rounds: Int,
  label: Int,
) {
  require 0 <= label < start.size, is_held(held, label), rounds >= 0
  decreases rounds
  claim centres_after(syllables, start, held, rounds)[label] == start[label]

  if rounds > 0 { held_centres_stay(syllables, start, held, rounds - 1, label) }
}

// A round depends only on where the centres are and which are held, and not on how they got there.
proof fn rounds_add_up(
  syllables: [Syllable],
  start: [Centre],
  held: [Bool],
  held_again: [Bool],
  done: Int,
  more: Int,
) {
  require done >= 0, more >= 0
  require every label in 0..start.size { is_held(held_again, label) == is_held(held, label) }
  decreases more
  claim centres_after(syllables, centres_after(syllables, start, held, done), held_again, more)
    == centres_after(syllables, start, held, done + more)

  if more > 0 {
    rounds_add_up(syllables, start, held, held_again, done, more - 1)
    before = centres_after(syllables, start, held, done + more - 1)
    prove every label in 0..start.size {
      next_centre(syllables, before, held_again, label)
        == next_centre(syllables, before, held, label)
    }
  }
}

proof fn runs_join(
  stopped: Repertoire,
  resumed: Repertoire,
  whole: Repertoire,
  syllables: [Syllable],
  start: [Centre],
  held: [Bool],
  held_again: [Bool],
  first_cap: Int,
  second_cap: Int,
) {
  require every label in 0..start.size { is_held(held_again, label) == is_held(held, label) }
  require stopped.is_k_means(syllables, start, held, first_cap)
  require resumed.is_k_means(syllables, stopped.centres, held_again, second_cap)
  require whole.is_k_means(syllables, start, held, first_cap + second_cap)
  claim stopped.rounds + resumed.rounds == whole.rounds,
    resumed.centres == whole.centres,
    resumed.labels == whole.labels,
    resumed.sizes == whole.sizes,
    resumed.is_settled == whole.is_settled

  (done, end) = (stopped.rounds, stopped.rounds + resumed.rounds)
  prove every round in done..=end {
    is_settled_after(syllables, start, held, round)
      == is_settled_after(syllables, stopped.centres, held_again, round - done)
  } by {
    rounds_add_up(syllables, start, held, held_again, done, round - done)
    rounds_add_up(syllables, start, held, held_again, done, round - done + 1)
  }

  // Either the first run used up its cap, or it settled and left the second nothing to do.
  prove if stopped.is_settled { resumed.rounds == 0 }
  rounds_add_up(syllables, start, held, held_again, done, resumed.rounds)
}
