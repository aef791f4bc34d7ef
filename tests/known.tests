// Runs that start from a known repertoire, as a caller sees them.

import birdsong { Centre, Known, NoSyllables, Options, Repertoire, TooManyKnown, cluster }
import birdsong/simulated
import ./helpers { expect_centres, free, held, song_of, with_scatter }
import ./songs { rare_beside_common }

test "held centres label a song in no rounds, and keep their order" (seed: Int, max_rounds: Size) {
  known: List<Known> = [held(1280), held(0), held(16_001)]
  found = with_scatter(song_of([0, 10, 20, 30]), Options { clusters: 3, seed, max_rounds, known })
  expect_centres(found, [1280, 0, 16_001])
  expect found.scatter == [819_200, 0, 0]
  expect found.labels == [1, 0, 0, 0] and found.sizes == [3, 1, 0]
  expect found.is_settled and found.rounds == 0
}

const rising = song_of([0, 4, 10, 20, 30])

test "a free centre moves, and a held one doesn't" {
  found = with_scatter(rising, Options { clusters: 2, known: [held(0), free(256)] })
  expect_centres(found, [0, 1600])
  expect found.scatter == [475_136, 204_800]
  expect found.labels == [0, 0, 0, 1, 1] and found.is_settled and found.rounds == 3
}

test "free centres start where they're put" {
  found = with_scatter(rising, Options { clusters: 2, known: [free(0), free(256)] })
  expect_centres(found, [299, 1600])
  expect found.scatter == [207_531, 204_800]
  expect found.labels == [0, 0, 0, 1, 1] and found.is_settled and found.rounds == 3
}

test "a run goes on from where its cap stopped it" {
  stopped =
    with_scatter(rising, Options { clusters: 2, max_rounds: 1, known: [held(0), free(256)] })
  expect_centres(stopped, [0, 1024])
  expect stopped.scatter == [65_536, 1_015_808]
  expect stopped.labels == [0, 0, 1, 1, 1] and not stopped.is_settled and stopped.rounds == 1

  resumed = with_scatter(rising, Options { clusters: 2, known: [held(0), free(1024)] })
  expect_centres(resumed, [0, 1600])
  expect resumed.scatter == [475_136, 204_800]
  expect resumed.labels == [0, 0, 0, 1, 1] and resumed.is_settled and resumed.rounds == 2
}

test "a held centre wins the syllables that its free twin leaves" {
  found =
    with_scatter(song_of([10, 10, 13]), Options { clusters: 2, known: [free(640), held(640)] })
  expect_centres(found, [832, 640])
  expect found.scatter == [0, 0]
  expect found.labels == [1, 1, 0] and found.is_settled and found.rounds == 2
}

test "a new cluster takes the one unknown syllable, and a spare copies centre 0" (seed: Int) {
  found = cluster(song_of([10, 10, 200]), Options { clusters: 3, seed, known: [held(640)] })
  expect_centres(found, [640, 12_800, 640])
  expect found.labels == [0, 0, 1] and found.sizes == [2, 1, 0]
  expect found.is_settled and found.rounds == 0
}

test "the one unknown syllable is found after a million known ones" {
  set_time_limit(120s)
  song = song_of(List.filled(1_000_000, u8(10)) + [200])
  expect_centres(cluster(song, Options { clusters: 3, known: [held(640)] }), [640, 12_800, 640])
}

test "a new kind at one syllable in 200 is found beside a common one" {
  set_time_limit(120s)
  known = [Known { centre: [6400; 4], is_held: each(true, false) }]
  found = cluster(rare_beside_common(), Options { clusters: 2, known })
  expect 480 <= found.sizes[1] <= 530
  expect (found.centres[1][0] - 180 * 64).abs() <= 64
}

test "there can't be more known centres than clusters, but an empty song fails first" {
  options = Options { clusters: 2, known: [held(0), free(64), held(128)] }
  expect cluster(rising, options) fails TooManyKnown { known: 3, clusters: 2 }
  expect cluster([], options) fails NoSyllables {}
  expect "{TooManyKnown { known: 3, clusters: 2 }}"
    == "there are 3 known centres, but only 2 clusters"
}

type Others = List<Known> where it.size <= 20
type Few = Int where 0 <= it <= 5

test "with no new clusters, the seed is only handed back" (first: Known, rest: Others, seed: Int) {
  song = simulated.song(100)
  options = Options { clusters: rest.size + 1, known: [first] + rest }
  expect cluster(song, Options { ..options, seed }) == Repertoire { ..cluster(song, options), seed }
}

test "stopping loses nothing" (
  known: Others,
  added: Few,
  seed: Int,
  first_cap: Few,
  second_cap: Few,
  retries: Few,
) {
  song = simulated.song(100, seed: seed)
  options = Options { clusters: max(known.size + added, 1), seed, known, tries: 1 + retries }
  whole = with_scatter(song, Options { ..options, max_rounds: first_cap + second_cap })
  stopped = cluster(song, Options { ..options, max_rounds: first_cap })
  given_back = List.filled_by(options.clusters, label => {
    Known { centre: stopped.centres[label], is_held: label < known.size and known[label].is_held }
  })

  resumed = with_scatter(song, Options { ..options, max_rounds: second_cap, known: given_back })
  rounds = stopped.rounds + resumed.rounds
  expect whole == Repertoire { ..resumed, rounds, measured: whole.measured, seed: stopped.seed }
}
