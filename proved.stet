// Why a syllable can be skipped. This file is only here for its proofs, which follow one syllable
// through the same functions that the vector loops call in each lane.

import ./core/bounds { drift_of, is_in_doubt, loosened }
import ./core/geometry { Point, max_clusters, nearest }
import ./core/triangle { is_beyond, is_within, no_further, no_nearer }

pub spec fn bounds_hold(
  point: Point,
  centres: [Point],
  label: Int,
  upper: Int,
  lower: Int,
) -> Bool {
  0 <= label < centres.size
    and is_within(point, centres[label], upper)
    and every other in 0..centres.size { other == label or is_beyond(point, centres[other], lower) }
}

// Bounds that held still hold once they're loosened, wherever the centres have moved.
pub fn follow_centres(
  point: Point,
  before: [Point],
  after: [Point],
  label: u8,
  upper: u16,
  lower: u16,
) -> (u16, u16) {
  proved require after.size == before.size, bounds_hold(point, before, label, upper, lower)
  claim bounds_hold(point, after, label, result.0, result.1)

  drift = drift_of(label, before, after)
  (new_upper, new_lower) = loosened(upper, lower, drift)
  proof no_further(point, before[label], after[label], upper, drift.own)
  prove every other in 0..after.size {
    other == label or is_beyond(point, after[other], new_lower)
  } by {
    if other != label {
      no_nearer(point, before[other], after[other], lower, drift.rival)
    }
  }

  (new_upper, new_lower)
}

// A syllable that's skipped has the label that measuring would give it, ties included.
pub proof fn skipping_is_safe(point: Point, centres: [Point], label: u8, upper: u16, lower: u16) {
  require centres.size <= max_clusters, bounds_hold(point, centres, label, upper, lower)
  claim if not is_in_doubt(upper, lower) { nearest(point, centres) == label }
}
