// Runs that try several seeds, as a caller sees them.

import birdsong { Known, NoSyllables, Options, Repertoire, TooManyKnown, cluster }
import birdsong/simulated
import ./compare { plain_best_seed }
import ./helpers { expect_centres, free, held, song_of, with_scatter }

const evenly_spaced = song_of([0, 10, 20, 30, 40, 50])

test "by default, only the given seed is tried" {
  found = with_scatter(evenly_spaced, Options { clusters: 2 })
  expect_centres(found, [2240, 320])
  expect found.seed == 0 and found.scatter == [2_048_000, 204_800]
}

test "the best fit wins, whether or not scatter is asked for" {
  options = Options { clusters: 2, tries: each(2, 10) }
  found = with_scatter(evenly_spaced, options)
  expect_centres(found, [2560, 640])
  expect found.seed == 1 and found.scatter == [819_200, 819_200]
  expect found.labels == [1, 1, 1, 0, 0, 0] and found.is_settled and found.rounds == 0
  expect cluster(evenly_spaced, options) == Repertoire { ..found, scatter: none }
}

test "a tie goes to the earliest try" {
  expect with_scatter(evenly_spaced, Options { clusters: 2, seed: 3 }).scatter?.sum() == 1_638_400

  found = with_scatter(evenly_spaced, Options { clusters: 2, seed: 2, tries: 2 })
  expect_centres(found, [640, 2560])
  expect found.seed == 2 and found.scatter?.sum() == 1_638_400
  expect found.labels == [0, 0, 0, 1, 1, 1] and found.is_settled and found.rounds == 2
}

// Seed 3 fits better than seed 2 until the second round.
test "a try is judged once it has settled, and the answer keeps to the cap" {
  max_rounds = each(0, 1)
  found = cluster(evenly_spaced, Options { clusters: 2, seed: 2, max_rounds, tries: 2 })
  expect found.seed == 2 and found.rounds == max_rounds and not found.is_settled
}

test "a held cluster's scatter counts" {
  song = song_of([0, 10, 30, 80, 110])
  options = Options { clusters: 3, seed: 2, known: [held(0)] }
  expect with_scatter(song, options).scatter == [4_096_000, 0, 0]

  found = with_scatter(song, Options { ..options, tries: 2 })
  expect_centres(found, [0, 6080, 1920])
  expect found.seed == 3 and found.scatter == [409_600, 1_843_200, 0]
  expect found.labels == [0, 0, 2, 1, 1] and found.is_settled and found.rounds == 1
}

const close_middle = song_of([0, 20, 30, 50])

test "exactly as many seeds are tried as were asked for" {
  eight = with_scatter(close_middle, Options { clusters: 2, tries: 8 })
  expect_centres(eight, [2133, 0])
  expect eight.seed == 0 and eight.scatter?.sum() == 1_911_467

  nine = with_scatter(close_middle, Options { clusters: 2, tries: 9 })
  expect_centres(nine, [2560, 640])
  expect nine.seed == 8 and nine.scatter?.sum() == 1_638_400
}

test "the tries may pass the largest seed" {
  found = cluster(close_middle, Options { clusters: 2, seed: 9_223_372_036_854_775_806, tries: 4 })
  expect_centres(found, [640, 2560])
  expect found.seed == 9_223_372_036_854_775_807 and found.is_settled and found.rounds == 1
}

test "after the largest seed comes the smallest" {
  options = Options { clusters: 5, seed: Int.max_value(), tries: 2 }
  winners = List.filled_by(10, bird => cluster(simulated.song(40, seed: bird), options).seed)
  expect Set.of(winners) == Set.of([Int.max_value(), Int.min_value()])
}

test "with no new clusters, the first try wins" {
  options = Options { clusters: 2, seed: 5, known: [held(0), free(256)], tries: 100 }
  found = cluster(song_of([0, 4, 10, 20, 30]), options)
  expect_centres(found, [0, 1600])
  expect found.seed == 5 and found.is_settled and found.rounds == 3
}

test "several tries fail as one does" {
  options = Options { clusters: 1, known: [held(0), free(64)], tries: 3 }
  expect cluster(close_middle, options) fails TooManyKnown { known: 2, clusters: 1 }
  expect cluster([], options) fails NoSyllables {}
}

type FewKnown = List<Known> where it.size <= 4
type Few = Int where 0 <= it <= 5

test "the plain version's seed wins, and the answer is that of one try with it" (
  known: FewKnown,
  added: Few,
  seed: Int,
  max_rounds: Few,
  retries: Few,
  wants_scatter: Bool,
) {
  song = simulated.song(40, seed: seed)
  options = Options {
    clusters: max(known.size + added, 1),
    seed,
    max_rounds,
    known,
    with_scatter: wants_scatter,
    tries: 1 + retries,
  }

  winner = plain_best_seed(song, options)
  expect cluster(song, options) == cluster(song, Options { ..options, seed: winner, tries: 1 })
}
