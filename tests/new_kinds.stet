// Measures how often one new cluster finds a rare kind that the known centres lack. README.md gives
// the rates that this prints. test/new_kinds.sh runs it.

import birdsong { Centre, Known, Options, Syllable }
import random
import ../core/geometry { point_of, squared_distance, steps_per_unit }

const known_kinds = 11
const song_size = 100_000

data Trial {
  one_in: Int = 200,
  is_near: Bool = false,
  drift: u8 = 0,  // If this isn't 0, the known centres are free, and this many units out.
  follows_first: Bool = false,  // Whether a run with no new cluster follows that drift first.
}

data TooSeldom { trial: Trial, found: Int }

fn units_apart(a: Centre, b: Centre) -> F64 {
  F64(squared_distance(a, b)).sqrt() / F64(steps_per_unit)
}

// The middles are at least 60 units apart. The last is the rare kind's, and if `is_near`, it's less
// than 61 from another.
fn draw_middles(is_near: Bool, edit rng: random.Rng) -> List<Syllable> {
  var middles = List<Syllable>()
  while middles.size <= known_kinds {
    var middle: Syllable = [0; 4]
    for edit feature in middle { feature = u8(rng.between(40, 215)) }
    gaps = middles.map(other => units_apart(point_of(middle), point_of(other)))
    is_too_far = is_near and middles.size == known_kinds and gaps.all(gap => gap >= 61.0)
    if gaps.all(gap => gap >= 60.0) and not is_too_far { middles.push(middle) }
  }

  middles
}

fn sing(middles: [Syllable], one_in: Int, edit rng: random.Rng) -> List<Syllable> {
  var song = List.filled_by(song_size, at => {
    var syllable = middles[if at < song_size / one_in { known_kinds } else { at % known_kinds }]
    for edit feature in syllable {
      feature = u8((F64(feature) + 10.0 * rng.normal()).round().to_int_clamped(0, 255))
    }

    syllable
  })

  rng.shuffle(edit song)
  song
}

// Moving half of the way in each of four features moves the whole distance.
fn drifted(middle: Syllable, units: u8, edit rng: random.Rng) -> Centre {
  var centre = point_of(middle)
  for edit steps in centre {
    steps += i16((2 * rng.below(2) - 1) * units * steps_per_unit / 2)
  }

  centre
}

// Tries ten seeds on each of ten birds, and counts the runs that end within 10 units of the kind.
fn times_found(trial: Trial) -> Int {
  var count = 0
  for bird in 0..10 {
    var rng = random.stream(1, bird)
    middles = draw_middles(trial.is_near, edit rng)
    song = sing(middles, trial.one_in, edit rng)
    var options = Options { clusters: known_kinds }
    for middle in middles[..known_kinds] {
      centre = drifted(middle, trial.drift, edit rng)
      options.known.push(Known { centre, is_held: trial.drift == 0 })
    }

    if trial.follows_first {
      options.known = birdsong.cluster(song, options).centres.map(Known.free)
    }

    options.clusters += 1
    for seed in 0..10 {
      options.seed = seed
      found = birdsong.cluster(song, options)
      count += Int(units_apart(found.centres[known_kinds], point_of(middles[known_kinds])) <= 10.0)
    }
  }

  count
}

fn report(trial: Trial, at_least: Int = 0) {
  found = times_found(trial)
  Console.print("{trial}: found in {found} of 100 runs")
  if found < at_least { fail TooSeldom { trial, found } }
}

fn main() {
  for is_near in [false, true] {
    report(Trial { is_near }, at_least: 95)
    report(Trial { is_near, drift: 20, follows_first: true }, at_least: 95)
    for one_in in [500, 1000, 2000, 5000] { report(Trial { one_in, is_near }) }
    for drift in [u8(5), 10, 20] { report(Trial { is_near, drift }) }
  }
}
