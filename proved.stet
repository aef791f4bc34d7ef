// Why a syllable can be skipped. This file is only here for its proofs, which follow one syllable
// through the same functions that an unsorted syllable's margin, or a cell's, goes through. They
// don't cover the one-byte margins of a contested cell.

import ./core/bounds { drift_of, is_in_doubt, loosened }
import ./core/geometry { Point, max_clusters, nearest }
import ./core/triangle { is_beyond, is_within, no_further, no_nearer }

pub spec fn bounds_hold(
  point: Point,
  centres: [Point],
  label: Int,
  upper: Int,
  lower: Int,
) -> Bool {
  0 <= label < centres.size
    and is_within(point, centres[label], upper)
    and every other in 0..centres.size { other == label or is_beyond(point, centres[other], lower) }
}

// Bounds that held still hold once they're loosened, wherever the centres have moved.
pub fn follow_centres(
  point: Point,
  before: [Point],
  after: [Point],
  label: u8,
  upper: Size,
  margin: u16,
) -> (Int, u16) {
  proved require after.size == before.size, bounds_hold(point, before, label, upper, upper + margin)
  claim is_in_doubt(result.1) or bounds_hold(point, after, label, result.0, result.0 + result.1)

  drift = drift_of(label, before, after)
  proof no_further(point, before[label], after[label], upper, drift.own)
  prove every other in 0..after.size {
    other == label or is_beyond(point, after[other], max(upper + margin - drift.rival, 0))
  } by {
    if other != label {
      no_nearer(point, before[other], after[other], upper + margin, drift.rival)
    }
  }

  (upper + drift.own, loosened(margin, drift))
}

// A syllable that's skipped has the label that measuring would give it, ties included.
pub proof fn skipping_is_safe(point: Point, centres: [Point], label: u8, upper: Int, margin: u16) {
  require centres.size <= max_clusters, bounds_hold(point, centres, label, upper, upper + margin)
  claim if not is_in_doubt(margin) { nearest(point, centres) == label }
}
