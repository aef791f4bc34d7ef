// Bounds on a syllable's distances, in steps. The upper bound is at least the distance to its own
// centre, and the lower bound is at most the distance to any rival. They're only ever compared with
// each other, so they're kept as a margin: the lower bound less the upper. Every rounding here
// narrows a margin, so it may cost a measurement but can't change a label.

must only panic explicitly

import ./geometry { Point, max_distance, squared_distance }
import ./proofs/gaps { root_down, root_up, squares_keep_order }
import ./proofs/triangle { is_within }

// A float only guesses the root. The guess is checked in integers, and if it's on the wrong side
// the bound falls back to one that always holds. These take any i32, since testing for a
// SquaredDistance in each lane would cost up to a fifth of a run.
pub inline fn upper_bound(squared: i32) -> u16 {
  claim Int(result) * result >= squared

  guess = guess_root(squared) + 1
  u16(if guess * guess >= squared { guess } else { 65_535 })
}

pub inline fn lower_bound(squared: i32) -> u16 {
  claim if squared >= 0 { Int(result) * result <= squared }

  guess = guess_root(squared)
  u16(if guess * guess <= squared { guess } else { 0 })
}

inline fn guess_root(squared: i32) -> i32 {
  claim 0 <= result <= max_distance

  i32(F32(squared).sqrt().to_int_clamped(0, max_distance))
}

// The margin between two squared distances: to a syllable's own centre, and to its nearest rival.
pub inline fn margin_between(own: i32, rival: i32) -> u16 {
  claim if rival >= 0 and result > 0 {
    (Int(upper_bound(own)) + result) * (Int(upper_bound(own)) + result) <= rival
  }

  lower_bound(rival).saturating_sub(upper_bound(own))
}

// What one move of the centres means for the syllables that have a given label.
pub data Drift {
  own: u16,    // Their centre moved at most this far.
  rival: u16,  // No other centre moved further than this.
}

pub spec fn is_drift(drift: Drift, label: Int, before: [Point], after: [Point]) -> Bool {
  0 <= label < before.size
    and after.size == before.size
    and is_within(before[label], after[label], drift.own)
    and every other in 0..before.size {
      other == label or is_within(before[other], after[other], drift.rival)
    }
}

pub spec fn are_drifts(drifts: [Drift], before: [Point], after: [Point]) -> Bool {
  drifts.size == after.size
    and after.size == before.size
    and every label in 0..after.size { is_drift(drifts[label], label, before, after) }
}

pub fn drift_of(label: Size, before: [Point], after: [Point]) -> Drift {
  require label < before.size, after.size == before.size
  claim is_drift(result, label, before, after)

  var rival: u16 = 0
  for other in 0..before.size {
    if other != label {
      rival = max(rival, distance_moved(before[other], after[other]))
    }
  }

  Drift { own: distance_moved(before[label], after[label]), rival }
}

// This is exactly 0 for a centre that stayed put, so that it doesn't wear the bounds down.
pub fn distance_moved(from: Point, to: Point) -> u16 {
  claim is_within(from, to, result)

  if from == to { 0 } else { upper_bound(squared_distance(from, to)) }
}

// By the triangle inequality, a distance changes by no more than its centre moved. So the upper
// bound rises by one drift, and the lower bound falls by the other.
pub inline fn loosened(margin: u16, drift: Drift) -> u16 {
  margin.saturating_sub(drift.own).saturating_sub(drift.rival)
}

// Bounds that meet allow a tie, which a rival with a lower label would win.
pub inline fn is_in_doubt(margin: u16) -> Bool { margin == 0 }

// A syllable's own margin is kept as a difference of scores, shifted right, which needs no root.
// That's twice the difference of two distances times their sum. This returns the largest that's in
// doubt, if that sum was at most `reach` and the two centres have since moved this far between
// them.
//
// The 2 pays for rounding both distances outward to whole steps. The 511 pays for the scores' low
// bytes, which hold ranks, and for a duel's rounding.
pub fn last_in_doubt(moved: Size, reach: u16, shift: Int) -> u8 {
  require moved < 1 << 32, 0 <= shift < 32

  u8(min((2 * (moved + 2) * reach + 511) >> shift, 255))
}

// A syllable's own margin is no more than its two squared distances allow, with both roundings.
pub spec fn fits_squares(margin: Int, shift: Int, own: Int, rival: Int) -> Bool {
  0 <= shift < 32 and margin <= (2 * (rival - own) + 510) >> shift
}

// If that margin isn't in doubt, the rival was further behind than the two centres have moved.
pub proof fn beyond_doubt(margin: u8, own: Int, rival: Int, moved: Size, reach: u16, shift: Int) {
  require own >= 0, rival >= 0, root_up(own) + root_up(rival) <= reach, moved < 1 << 32
  require fits_squares(margin, shift, own, rival), margin > last_in_doubt(moved, reach, shift)
  claim root_down(rival) - root_up(own) > moved

  shifts_keep_order(2 * (rival - own) + 510, 2 * (moved + 2) * reach + 511, shift)

  // The 511 has paid for the scores' rounding.
  prove rival - own > (moved + 2) * reach

  // A difference of squares is a difference times a sum. Rounding the other way costs a step at
  // each end.
  prove root_up(rival) - root_down(own) > moved + 2 by {
    (near, far) = (root_down(own), root_up(rival))
    squares_keep_order(near, root_up(own))
    prove (far - near) * (far + near) > (moved + 2) * reach
    prove (moved + 2) * reach >= (moved + 2) * (far + near)
  }
}

pub proof fn shifts_keep_order(a: Int, b: Int, shift: Int) {
  require 0 <= shift < 32
  claim if a <= b { a >> shift <= b >> shift }
}
