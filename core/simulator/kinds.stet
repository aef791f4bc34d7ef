// The kinds of syllable that a simulated bird sings.

import random
import ../geometry { Syllable }

pub const max_kinds = 256

pub type Spread = u8 where 32 <= it <= 64

// No feature strays further than `spread` from its typical value.
pub data Kind { typical: Syllable, spread: Spread }

pub fn invent_kind(edit rng: random.Rng) -> Kind {
  spread = rng.between(32, 64)
  var typical: Syllable = [0; 4]
  for edit feature in typical { feature = u8(rng.between(spread, 255 - spread)) }
  Kind { typical, spread: u8(spread) }
}

// Fills the block with syllables of random kinds.
pub fn sing_block(kinds: [Kind], start: random.Rng, edit block: [Syllable]) {
  var rng = copy start
  for edit syllable in block { syllable = sing(kinds[rng.below(kinds.size)], edit rng) }
}

inline fn sing(kind: Kind, edit rng: random.Rng) -> Syllable {
  // The sum of four dice is close to a bell curve. Each 16 bits of this is such a sum, up to 1,020.
  (a, b) = (rng.next(), rng.next())
  low_bytes: u64 = 0x00ff_00ff_00ff_00ff
  rolls = (a & low_bytes) + ((a >> 8) & low_bytes) + (b & low_bytes) + ((b >> 8) & low_bytes)

  var syllable = kind.typical
  for f in 0..4 {
    roll = Int(u16.wrap(rolls >> (16 * f)))
    syllable[f] = u8(Int(kind.typical[f]) + (((roll - 510) * kind.spread + 256) >> 9))
  }

  syllable
}
