// Sings several blocks of a simulated song at once, with one in each lane of a vector.

import random
import ../geometry { Syllable, feature_count }
import ./kinds { Kind, max_kinds }
import ./streams { Draws, Streams, stream_count }

// Each block is written a cache line at a time.
pub const batch_size = 16

// A number for each feature in each lane.
const width = feature_count * stream_count
type Quarters = [u16; width]

// Cuts `blocks` into one for each generator, and fills each as `sing_block` would. Very rarely it
// can't be sure of a syllable's kind. Then it returns false, and what it wrote mustn't be used.
pub simd fn sing_together(kinds: [Kind], rngs: [random.Rng], edit blocks: [Syllable]) -> Bool {
  require 1 <= kinds.size <= max_kinds, blocks.size % (stream_count * batch_size) == 0

  var table = List.filled(max_kinds, u64(0))
  for i, kind in kinds { table[i] = packed(kind) }

  size = blocks.size / stream_count
  var streams = Streams.of(rngs), clearances = [u32.max_value(); stream_count]
  var batch = [[u8(0); width]; batch_size]
  for at in 0..size by batch_size {
    for step in 0..batch_size {
      picks = pick(streams.next(), u32(kinds.size), edit clearances)
      var chosen: Draws = [0; stream_count]
      for k in 0..stream_count { chosen[k] = table[picks[k]] }
      (a, b) = (streams.next(), streams.next())
      batch[step] = sing_row(quarters_of(chosen), quarters_of(a), quarters_of(b))
    }

    for k in 0..stream_count {
      edit own = blocks[k * size + at..k * size + at + batch_size]
      for step in 0..batch_size {
        for f in 0..feature_count { own[step][f] = batch[step][feature_count * k + f] }
      }
    }
  }

  clearances.all(clearance => clearance > kinds.size)
}

// `below(count)` multiplies a draw by `count` and keeps the bits above the 64th, but may draw again
// if the 32 below those are all 0. This multiplies only the draw's high half, since the low half
// adds less than `count` to that product. It's the same pick wherever the clearance exceeds
// `count`.
inline fn pick(
  draws: Draws,
  count: u32,
  edit clearances: [u32; stream_count],
) -> [Pick; stream_count] {
  require 1 <= count <= max_kinds

  var products: Draws = [0; stream_count], picks: [Pick; stream_count] = [0; stream_count]
  for k in 0..stream_count { products[k] = (draws[k] >> 32) * count }
  for k in 0..stream_count { picks[k] = u32(products[k] >> 32) }
  for k in 0..stream_count {
    clearances[k] = min(clearances[k], u32.wrap(products[k] + count))
  }

  picks
}

type Pick = u32 where it < max_kinds

// Each feature has sixteen bits: its least value in the low byte, and the spread less one on top.
fn packed(kind: Kind) -> u64 {
  var bits: u64 = 0
  for f, typical in kind.typical {
    bits |= (u64(typical - kind.spread) | (u64(kind.spread - 1) << 10)) << (16 * f)
  }

  bits
}

// This is `sing`'s arithmetic, rearranged so that every step fits in sixteen bits.
inline fn sing_row(kinds: Quarters, a: Quarters, b: Quarters) -> [u8; width] {
  var features = [u8(0); width]
  for k in 0..width {
    roll = (a[k] & 255) + (a[k] >> 8) + (b[k] & 255) + (b[k] >> 8)
    (least, spread) = (kinds[k] & 255, (kinds[k] >> 10) + 1)
    features[k] = u8(least + (((((roll + 2) * spread) >> 1) + 128) >> 8))
  }

  features
}

// This costs no instruction.
inline fn quarters_of(row: Draws) -> Quarters {
  var quarters: Quarters = [0; width]
  for k in 0..stream_count {
    for f in 0..feature_count {
      quarters[feature_count * k + f] = u16((row[k] >> (16 * f)) & 0xffff)
    }
  }

  quarters
}
