// Compares the optimized package with the plain version, on real threads. Tests can't, since they
// run parallel loops in order. test/plain.sh runs this, and test/plain_largest.sh runs it with the
// argument `largest`.

import birdsong { Known, Options, Syllable }
import random
import birdsong/simulated
import ../core/geometry { max_coordinate, point_of }
import ../core/sorted/grid
import ./compare { answer_of, plain_best_seed, plain_run }
import ./plain

data Mismatch { name: Text, threads: Int }
data DifferentWork { name: Text, threads: Int }
data NotSorted { name: Text }
data DifferentSong { kinds: Int }

fn check(name: Str, syllables: [Syllable], options: Options) {
  seed = plain_best_seed(syllables, options)
  expected = plain_run(syllables, options, seed, options.max_rounds)
  scatter = plain.scatter(syllables, expected)
  var work = Set<Size>()
  for threads in [1, 2, 3, 7, 1000] {
    found = birdsong.cluster(syllables, Options { ..copy options, threads, with_scatter: true })
    if answer_of(found) != expected or found.scatter != scatter or found.seed != seed {
      fail Mismatch { name, threads }
    }

    work.add(found.measured)
    if work.size > 1 { fail DifferentWork { name, threads } }
  }

  Console.print("{name}: the same after {expected.rounds.with_noun("round", "rounds")}")
}

fn check_sorted(name: Str, syllables: [Syllable], options: Options) {
  if not grid.is_worth_sorting(syllables, options.clusters) { fail NotSorted { name } }
  check(name, syllables, options)
}

// Each feature is 0, 85, 170 or 255, so many syllables are equally far from two centres.
fn coarse_song(count: Size) -> List<Syllable> {
  var rng = random.new(1)
  List.filled_by(count, _ => ((u32.wrap(rng.next()) & 0x0303_0303) * 85).le_bytes())
}

// These fill 256 cells of the grid, so they're worth sorting.
fn crowded_song(count: Size) -> List<Syllable> {
  var rng = random.new(2)
  List.filled_by(count, _ => (u32.wrap(rng.next()) & 0x3f3f_3f3f).le_bytes())
}

// Held and free centres. A third are at syllables, a third repeat those, and a third are anywhere.
fn mixed_known(song: [Syllable], count: Size) -> List<Known> {
  var rng = random.new(count)
  List.filled_by(count, label => {
    var centre = point_of(song[label / 3])
    if label % 3 == 2 {
      for edit steps in centre { steps = i16(rng.between(0, max_coordinate)) }
    }

    Known { centre, is_held: label % 2 == 0 }
  })
}

fn main() {
  if Env.args() is ["largest"] { check_largest() } else { check_varied() }
}

fn check_largest() {
  song = simulated.song(50_000_000, seed: 1)
  check("fifty million", song, Options { seed: 1 })
  check("fifty million, partly known", song, Options { max_rounds: 3, known: mixed_known(song, 9) })

  // These sums don't fit in 32 bits.
  loudest = List<Syllable>.filled(50_000_000, [255; 4])
  check("the loudest", loudest, Options { clusters: 1 })

  for threads in [1, 4] {
    options = Options { clusters: 1, threads, known: [Known.held([0; 4])], with_scatter: true }
    found = birdsong.cluster(loudest, options)
    is_right = found.centres == [[0; 4]]
      and found.sizes == [50_000_000]
      and found.scatter == [53_268_480_000_000_000]
      and found.is_settled
      and found.rounds == 0
    if not is_right {
      fail Mismatch { name: "the loudest, held at the quietest", threads }
    }
  }
}

fn check_varied() {
  crowded = crowded_song(300_007)
  for clusters in [2, 12, 16, 17, 33, 256] {
    options = Options { clusters, seed: clusters, max_rounds: if clusters < 256 { 100 } else { 6 } }
    check("{clusters} clusters of a song", simulated.song(300_007, seed: clusters), options)
    check("{clusters} clusters with ties", coarse_song(300_007), options)
    check_sorted("{clusters} clusters of crowded cells", crowded, options)

    partly_known = Options { ..options, known: mixed_known(crowded, clusters * 3 / 4) }
    check("{clusters} partly known clusters with ties", coarse_song(300_007), partly_known)
    check("{clusters} partly known clusters of a song", simulated.song(300_007), partly_known)
    check_sorted("{clusters} partly known clusters of crowded cells", crowded, partly_known)
  }

  // Most of these tries are still moving at the cap.
  tries = Options { clusters: 7, seed: Int.max_value() - 1, max_rounds: 2, tries: 4 }
  check("several tries with ties", coarse_song(300_007), tries)
  check("several tries of a song", simulated.song(150_007), tries)
  check_sorted("several tries of crowded cells", crowded, Options {
    ..tries,
    known: mixed_known(crowded, 3),
  })

  // The spare clusters keep moving, and the song is long enough to be sorted in several sections.
  long = simulated.song(2_100_003, seed: 1)
  check_sorted("too many clusters", long, Options { clusters: 20, seed: 1, max_rounds: 30 })

  // The shorter song is made up a syllable at a time, and the longer one in vector lanes.
  for kinds in [1, 12, 255, 256] {
    short = simulated.song((1 << 17) - 1, kinds, seed: kinds)
    if short != simulated.song(1 << 17, kinds, seed: kinds)[..short.size] {
      fail DifferentSong { kinds }
    }
  }
}
