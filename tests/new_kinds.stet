// Measures how often new clusters find the kinds that the known centres lack. README.md gives the
// rates that this prints. test/new_kinds.sh runs it, and test/new_kinds_drawn.sh runs it with the
// argument `drawn`. With `limits`, it measures the songs for which nothing is promised.

import birdsong { Centre, Known, Options, Syllable, TryCount }
import parallel
import random
import ../core/geometry { point_of, squared_distance, steps_per_unit }
import ./songs { common_kind, rare_beside_common, rare_kind, sing_near, song_size }

data Trial {
  known_kinds: Int = 11,
  shares: Shares = :even,
  new_kinds: Int = 1,
  one_in: Int = 200,  // How rare each new kind is.
  place: Place = :apart,
  strays_per_1000: Int = 0,  // These may be anywhere in the features' range.
  is_free: Bool = false,
  drift: u8 = 0,                // How many units the known centres are from their kinds' middles.
  follows_first: Bool = false,  // Whether a run with no new cluster follows that drift first.
  tries: TryCount = 1,
  is_told: Bool = false,  // Whether the new centres are started on the new kinds' middles.
}

// How the known kinds share their part of the song. The first kind is the commonest.
type Shares = even | percent_first(Int) | drawn

// A new kind is at least 60 units from the others, and 80 from the first if that's the commonest.
// Or it's just so many units from its nearest, or from the first, whatever those limits are.
type Place = apart | from_nearest(Int) | from_first(Int)

data TooSeldom { trial: Trial, found: Int }
data MissedBesideOneKind { is_held: Bool, found: Int }
data MissedBesideOverlap { clusters: Int, found: Int }

fn units_apart(a: Centre, b: Centre) -> F64 {
  F64(squared_distance(a, b)).sqrt() / F64(steps_per_unit)
}

// `gaps` are the whole units from a new kind to each kind before it.
fn Trial.allows(self, gaps: [Int]) -> Bool {
  is_clear_of_first = @shares is :even or gaps[0] >= 80
  match @place {
    :apart => is_clear_of_first and gaps.all(gap => gap >= 60)
    :from_nearest(units) => is_clear_of_first and gaps.min() == units
    :from_first(units) => gaps[0] == units and gaps[1..].all(gap => gap >= 60)
  }
}

// The known kinds come first, and are at least 60 units apart.
fn draw_middles(trial: Trial, edit rng: random.Rng) -> List<Syllable> {
  var middles = List<Syllable>()
  while middles.size < trial.known_kinds + trial.new_kinds {
    var middle: Syllable = [0; 4]
    for edit feature in middle { feature = u8(rng.between(40, 215)) }
    gaps = middles.map(other => {
      Int(squared_distance(point_of(middle), point_of(other))).isqrt() / steps_per_unit
    })

    is_known = middles.size < trial.known_kinds
    is_allowed = if is_known { gaps.all(gap => gap >= 60) } else { trial.allows(gaps) }
    if is_allowed { middles.push(middle) }
  }

  middles
}

fn draw_weights(trial: Trial, edit rng: random.Rng) -> List<F64> {
  count = trial.known_kinds
  match trial.shares {
    :even => List.filled(count, 1.0)
    :percent_first(percent) =>
      [F64(percent * (count - 1))] + List.filled(count - 1, F64(100 - percent))
    :drawn => {
      // These run from all but even to all but one kind.
      skew = 4.0 * rng.float()
      List.filled_by(count, _ => (skew * rng.normal()).exp()).sorted().reversed()
    }
  }
}

fn sing(middles: [Syllable], trial: Trial, edit rng: random.Rng) -> List<Syllable> {
  weights = draw_weights(trial, edit rng)
  var song = List<Syllable>()
  for middle in middles[trial.known_kinds..] {
    for _ in 0..song_size / trial.one_in { song.push(sing_near(middle, edit rng)) }
  }

  for _ in 0..song_size * trial.strays_per_1000 / 1000 {
    song.push(u32.wrap(rng.next()).le_bytes())
  }

  while song.size < song_size {
    kind = if trial.shares is :even {
      song.size % trial.known_kinds
    } else {
      rng.weighted(weights) else never
    }

    song.push(sing_near(middles[kind], edit rng))
  }

  rng.shuffle(edit song)
  song
}

// Moving half of the way in each of four features moves the whole distance.
fn drifted(middle: Syllable, units: u8, edit rng: random.Rng) -> Centre {
  var centre = point_of(middle)
  for edit steps in centre {
    steps += i16((2 * rng.below(2) - 1) * units * steps_per_unit / 2)
  }

  centre
}

fn finds(new_centres: [Centre], middle: Syllable) -> Bool {
  new_centres.any(centre => units_apart(centre, point_of(middle)) <= 10.0)
}

// Runs ten times, and counts the runs that find every new kind.
fn times_found(trial: Trial, bird: Int) -> Int {
  var rng = random.stream(1, bird)
  middles = draw_middles(trial, edit rng)
  song = sing(middles, trial, edit rng)
  var options = Options { clusters: trial.known_kinds, tries: trial.tries }
  for middle in middles[..trial.known_kinds] {
    centre = drifted(middle, trial.drift, edit rng)
    options.known.push(Known { centre, is_held: not trial.is_free })
  }

  if trial.follows_first {
    options.known = birdsong.cluster(song, options).centres.map(Known.free)
  }

  new_middles = middles[trial.known_kinds..]
  if trial.is_told {
    options.known += new_middles.map(middle => Known.free(point_of(middle)))
  }

  options.clusters += trial.new_kinds
  var count = 0
  for run in 0..10 {
    options.seed = run * trial.tries
    centres = birdsong.cluster(song, options).centres
    count += Int(new_middles.all(middle => finds(centres[trial.known_kinds..], middle)))
  }

  count
}

fn report(trial: Trial) -> Int {
  var counts = List.filled(10, 0)
  parallel.each_index(counts.size, bird => { counts[bird] = times_found(trial, bird) })
  found = counts.sum()
  Console.print("{trial}: found in {found} of 100 runs")
  found
}

fn expect_found(trial: Trial, at_least: Int = 95) {
  found = report(trial)
  if found < at_least { fail TooSeldom { trial, found } }
}

fn expect_found_beside_one_kind(is_held: Bool) {
  song = rare_beside_common()
  var found = 0
  for seed in 0..100 {
    known = [Known { centre: point_of(common_kind), is_held }]
    answer = birdsong.cluster(song, Options { clusters: 2, seed, known })
    found += Int(finds(answer.centres[1..], rare_kind) and 480 <= answer.sizes[1] <= 530)
  }

  Console.print("beside one kind, is_held: {is_held}: found in {found} of 100 runs")
  if found < 95 { fail MissedBesideOneKind { is_held, found } }
}

// One new cluster goes to a rare distinct kind, and only a second to a commoner one that overlaps
// the known kind.
fn expect_distinct_kind_first() {
  distinct: Syllable = [100, 180, 100, 100]
  overlapping: Syllable = [125, 100, 100, 100]
  var rng = random.new(1)
  song = List.filled_by(song_size, at => {
    middle = if at % 200 == 0 { distinct } else if at % 10 == 1 { overlapping } else { common_kind }
    sing_near(middle, edit rng)
  })

  for clusters in 2..=3 {
    var found = 0
    for seed in 0..100 {
      known = [Known.held(point_of(common_kind))]
      centres = birdsong.cluster(song, Options { clusters, seed, known }).centres[1..]
      found += Int(finds(centres, distinct) and (clusters == 2 or finds(centres, overlapping)))
    }

    Console.print("beside an overlap, in {clusters} clusters: found in {found} of 100 runs")
    if found < 95 { fail MissedBesideOverlap { clusters, found } }
  }
}

const usual_shares: List<Shares> = [:even, :percent_first(50), :percent_first(80)]
const usual_places: List<Place> = [:apart, :from_nearest(60)]

fn check_even_kinds() {
  expect_found(Trial { one_in: 500 })
  expect_found(Trial { is_free: true, drift: 5 })
  expect_found(Trial { is_free: true, drift: 10 })
  expect_found(Trial { is_free: true, drift: 5, place: :from_nearest(60) })
  expect_found(Trial { strays_per_1000: 5 })

  // These overlap a known kind, but are common enough to be found, even among strays.
  for strays_per_1000 in [0, 10] {
    expect_found(Trial { one_in: 10, place: :from_nearest(20), strays_per_1000 })
    expect_found(Trial { one_in: 20, place: :from_nearest(30), strays_per_1000 })
  }

  expect_found(Trial { place: :from_first(50) })
  expect_found(Trial { one_in: 50, place: :from_nearest(40) })
  expect_found(Trial { new_kinds: 3 })
  expect_found(Trial { known_kinds: 1, new_kinds: 11, one_in: 12 })
}

fn check_usual_shares() {
  for shares in usual_shares {
    for place in usual_places {
      expect_found(Trial { shares, place })
      expect_found(Trial { shares, place, is_free: true, tries: 10 })
      expect_found(Trial { shares, place, is_free: true, drift: 20, follows_first: true })
    }
  }

  for is_held in [true, false] { expect_found_beside_one_kind(is_held) }
}

fn check_drawn_shares() {
  for known_kinds in [2, 3, 6, 11, 20] {
    for place in [Place.apart, :from_nearest(60), :from_first(80)] {
      held = Trial { known_kinds, shares: :drawn, place }
      for trial in [held, Trial { ..held, is_free: true, tries: 10 }] {
        // The second of two kinds may be common enough to drag any centre off one 60 units away.
        may_be_dragged = known_kinds == 2 and place == :from_nearest(60)
        possible = if may_be_dragged { report(Trial { ..trial, is_told: true }) } else { 100 }
        expect_found(trial, at_least: possible - 5)
      }
    }
  }

  expect_found(Trial { shares: :drawn, new_kinds: 3 })
}

fn report_drag(trial: Trial) {
  for is_told in [false, true] { _ = report(Trial { ..trial, is_told }) }
}

fn report_limits() {
  for shares in usual_shares {
    for place in usual_places {
      for one_in in [500, 1000, 2000, 5000] { _ = report(Trial { shares, place, one_in }) }
      for drift in [u8(5), 10, 20] { _ = report(Trial { shares, place, is_free: true, drift }) }
    }

    for units in [80, 70, 65, 60, 50] { report_drag(Trial { shares, place: :from_first(units) }) }
    for strays_per_1000 in [5, 10, 20, 50] { report_drag(Trial { shares, strays_per_1000 }) }
  }

  for percent in [70, 65, 60, 55, 50] {
    report_drag(Trial { known_kinds: 2, shares: :percent_first(percent), place: :from_nearest(60) })
  }
}

fn main() {
  match Env.args() {
    ["drawn"] => check_drawn_shares()
    ["limits"] => report_limits()
    else => {
      check_even_kinds()
      check_usual_shares()
      expect_distinct_kind_first()
    }
  }
}
