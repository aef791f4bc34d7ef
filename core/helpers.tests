// Syllables and centres that the tests of several modules use.

import random
import ./geometry { Point, Syllable, max_clusters, max_coordinate }

// With one more in front, these are as many centres as a run can have.
pub type OtherCentres = List<Point> where it.size < max_clusters

// Each feature is 0 or 255. Corner 15 - i is opposite corner i.
pub const corners: List<Syllable> = List.filled_by(16, i => {
  [u8(i % 2 * 255), u8(i / 2 % 2 * 255), u8(i / 4 % 2 * 255), u8(i / 8 * 255)]
})

// Moves each coordinate by up to `reach` strides either way, but not out of its range.
pub fn nudged(centre: Point, reach: Int, edit rng: random.Rng, stride: Int = 1) -> Point {
  var moved = centre
  for edit steps in moved {
    steps = i16((Int(steps) + stride * rng.between(-reach, reach)).clamp(0, max_coordinate))
  }

  moved
}
