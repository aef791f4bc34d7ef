// Bounds on a syllable's distances, in steps. The upper bound is at least the distance to its own
// centre, and the lower bound is at most the distance to any rival. Every rounding here widens
// them, so it may cost a measurement but can't change a label.

must only panic explicitly

import ./geometry { Point, max_distance, squared_distance }
import ./triangle { is_within }

// A float only guesses the root. The guess is checked in integers, and if it's on the wrong side
// the bound falls back to one that always holds. These take any i32, since testing for a
// SquaredDistance in each lane would cost up to a fifth of a run.
pub inline fn upper_bound(squared: i32) -> u16 {
  claim Int(result) * result >= squared

  guess = guess_root(squared) + 1
  u16(if guess * guess >= squared { guess } else { 65_535 })
}

pub inline fn lower_bound(squared: i32) -> u16 {
  claim if squared >= 0 { Int(result) * result <= squared }

  guess = guess_root(squared)
  u16(if guess * guess <= squared { guess } else { 0 })
}

inline fn guess_root(squared: i32) -> i32 {
  claim 0 <= result <= max_distance

  i32(F32(squared).sqrt().to_int_clamped(0, max_distance))
}

// What one move of the centres means for the syllables that have a given label.
pub data Drift {
  own: u16,    // Their centre moved at most this far.
  rival: u16,  // No other centre moved further than this.
}

pub fn drift_of(label: Size, before: [Point], after: [Point]) -> Drift {
  require label < before.size, after.size == before.size
  claim is_within(before[label], after[label], result.own)
  claim every other in 0..before.size {
    other == label or is_within(before[other], after[other], result.rival)
  }

  var rival: u16 = 0
  for other in 0..before.size {
    if other != label {
      rival = max(rival, distance_moved(before[other], after[other]))
    }
  }

  Drift { own: distance_moved(before[label], after[label]), rival }
}

// This is exactly 0 for a centre that stayed put, so that it doesn't wear the bounds down.
fn distance_moved(from: Point, to: Point) -> u16 {
  claim is_within(from, to, result)

  if from == to { 0 } else { upper_bound(squared_distance(from, to)) }
}

// By the triangle inequality, a distance changes by no more than its centre moved. Saturating is
// safe at both ends, since every distance is between 0 and the largest u16.
pub inline fn loosened(upper: u16, lower: u16, drift: Drift) -> (u16, u16) {
  (upper.saturating_add(drift.own), lower.saturating_sub(drift.rival))
}

// Equal bounds allow a tie, which a rival with a lower label would win.
pub inline fn is_in_doubt(upper: u16, lower: u16) -> Bool { upper >= lower }
