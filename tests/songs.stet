// Songs whose kinds are bell curves, for the tests that look for new kinds.

import birdsong { Syllable }
import random

pub const song_size = 100_000

// Each feature has a standard deviation of 10.
pub fn sing_near(middle: Syllable, edit rng: random.Rng) -> Syllable {
  var syllable = middle
  for edit feature in syllable {
    feature = u8((F64(feature) + 10.0 * rng.normal()).round().to_int_clamped(0, 255))
  }

  syllable
}

pub const common_kind: Syllable = [100; 4]
pub const rare_kind: Syllable = [180, 100, 100, 100]

// Every 200th syllable is of the rare kind, and all the rest are of the common one.
pub fn rare_beside_common() -> List<Syllable> {
  var rng = random.new(1)
  List.filled_by(song_size, at => {
    sing_near(if at % 200 == 0 { rare_kind } else { common_kind }, edit rng)
  })
}
