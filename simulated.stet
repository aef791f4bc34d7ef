// Makes up birdsong to try the package on.

pub module

import random
import ./birdsong { Syllable }

pub type KindCount = Int where 1 <= it <= 256

// A kind of syllable. No feature strays further than `spread` from its typical value.
type Kind { typical: Syllable, spread: u8 }

// Each block has its own stream of random numbers, so it doesn't matter which thread fills it.
const block_size = 1 << 14

// Returns syllables of several kinds, which may overlap, in a random order. A seed gives the same
// ones on any number of threads, and a shorter song is the start of a longer one.
pub fn song(count: Size, kinds: KindCount = 12, seed: Int = 0) -> List<Syllable> {
  var kind_rng = random.stream(seed, 0)
  all_kinds = List.filled_by(kinds, _ => invent_kind(edit kind_rng))

  var syllables = List<Syllable>.filled(count, [0; 4])
  syllables.parallel_chunks(block_size, (start, edit block) => {
    var rng = random.stream(seed, 1 + start / block_size)
    for edit syllable in block { syllable = sing(all_kinds[rng.below(kinds)], edit rng) }
  })

  syllables
}

fn invent_kind(edit rng: random.Rng) -> Kind {
  spread = rng.between(32, 64)
  var typical: Syllable = [0; 4]
  for edit feature in typical { feature = u8(rng.between(spread, 255 - spread)) }
  Kind { typical, spread: u8(spread) }
}

inline fn sing(kind: Kind, edit rng: random.Rng) -> Syllable {
  // The sum of four dice is close to a bell curve. Each 16 bits of this is such a sum, up to 1,020.
  (a, b) = (rng.next(), rng.next())
  low_bytes: u64 = 0x00ff_00ff_00ff_00ff
  rolls = (a & low_bytes) + ((a >> 8) & low_bytes) + (b & low_bytes) + ((b >> 8) & low_bytes)

  var syllable = kind.typical
  for f in 0..4 {
    roll = Int(u16.wrap(rolls >> (16 * f)))
    syllable[f] = u8(Int(kind.typical[f]) + (((roll - 510) * kind.spread + 256) >> 9))
  }

  syllable
}
