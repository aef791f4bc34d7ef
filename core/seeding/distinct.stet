// Tells a candidate in a distinct kind from one that would only split a kind. Splitting a common
// kind can save more cost than a rare new kind has in all, so the cost alone would miss the new
// one.

import ../rows { lanes, row_at }
import ./sample { Candidate, Cost, Sample, max_cost, squared_distances, sum_of }

// A distinct kind is at least 40 units from every centre.
pub const distant_cost = 40 * 40

// It takes this much of the sample to show that a kind is there, and isn't just a stray or two.
const sample_per_witness = 1000
const min_witnesses = 3

data Ratio { numerator: Int, denominator: Int }

// A kind thins out away from its centre, whatever its size and shape. If the syllables get thicker
// again by more than this, which the luck of the sample wouldn't explain, they're of another.
const thickening_past_a_gap = Ratio { numerator: 4, denominator: 3 }

// A compact kind keeps more than this share of its saving when its distances from the candidate are
// stretched. Stray noises are too spread out to.
const compact_share = Ratio { numerator: 1, denominator: 3 }
const stretch = 2

pub fn only_splits_a_kind(candidate: Candidate, sample: Sample) -> Bool {
  candidate.cost < distant_cost and not catch_of(candidate, sample).is_past_a_gap()
}

// Of these distant candidates, returns the one that best fits a distinct kind, if any is in one.
pub fn best_in_distinct_kind(distant: [Candidate], sample: Sample) -> Candidate? {
  witnesses = max(min_witnesses, sample.size.ceil_div(sample_per_witness))
  var best: Candidate? = none, most = 0
  for candidate in distant {
    caught = catch_of(candidate, sample)
    is_distinct = caught.is_past_a_gap() and caught.is_compact() and caught.nearby >= witnesses
    if is_distinct and caught.close_saving > most {
      (best, most) = (candidate, caught.close_saving)
    }
  }

  best
}

// The syllables that a candidate would take from the centres so far. What each saves tells how far
// it is along the way from its centre to the candidate: nothing at half way, and the candidate's
// own cost once it's level with it.
data Catch {
  midway: Int,  // How many are in the third quarter of the way.
  nearby: Int,  // How many are in the last quarter.
  saving: Int,  // The cost that they all save.

  // The cost that they'd save if they were `stretch` times as far from the candidate. This is
  // greatest at a kind's middle, where `saving` leans toward the fringe of a common neighbour.
  close_saving: Int,
}

fn Catch.is_past_a_gap(self) -> Bool { exceeds(@nearby, thickening_past_a_gap, @midway) }
fn Catch.is_compact(self) -> Bool { exceeds(@close_saving, compact_share, @saving) }

fn exceeds(amount: Int, ratio: Ratio, base: Int) -> Bool {
  amount * ratio.denominator > base * ratio.numerator
}

simd fn catch_of(candidate: Candidate, sample: Sample) -> Catch {
  var midway = [i32(0); lanes], nearby = [i32(0); lanes]
  var saving = [i32(0); lanes], close_saving = [i32(0); lanes], at: Size = 0
  while at + lanes <= sample.syllables.size {
    // This is why a lane's totals fit in an i32.
    invariant every k in 0..lanes { 0 <= midway[k] <= at and 0 <= nearby[k] <= at }
    invariant every k in 0..lanes { 0 <= saving[k] <= at / lanes * max_cost }
    invariant every k in 0..lanes { 0 <= close_saving[k] <= at / lanes * max_cost }

    squares = squared_distances(row_at(sample.syllables, at), candidate.syllable)
    var saved: [Cost; lanes] = [0; lanes]
    for k in 0..lanes { saved[k] = max(sample.costs[at + k] - squares[k], 0) }
    for k in 0..lanes { midway[k] += i32(0 < 2 * saved[k] <= candidate.cost) }
    for k in 0..lanes { nearby[k] += i32(saved[k] <= candidate.cost < 2 * saved[k]) }
    for k in 0..lanes { saving[k] += saved[k] }

    // A stretched distance costs its square times `stretch` squared, and `saved` has paid for one.
    for k in 0..lanes {
      close_saving[k] += max(saved[k] - (stretch * stretch - 1) * squares[k], 0)
    }

    at += lanes
  }

  Catch {
    midway: sum_of(midway),
    nearby: sum_of(nearby),
    saving: sum_of(saving),
    close_saving: sum_of(close_saving),
  }
}
