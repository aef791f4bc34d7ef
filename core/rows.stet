// A row is sixteen syllables, with one in each lane of a vector.

import ./geometry { Syllable }

pub const lanes = 16

// Each byte of a lane is a feature, lowest first.
pub type Row = [u32; lanes]

pub spec fn byte(word: u32, f: Int) -> Int {
  require 0 <= f < 4

  (word >> (8 * f)) & 255
}

pub inline fn word_of(syllable: Syllable) -> u32 {
  claim every f in 0..4 { byte(result, f) == syllable[f] }

  u32(syllable[0]) | (u32(syllable[1]) << 8) | (u32(syllable[2]) << 16) | (u32(syllable[3]) << 24)
}

pub inline fn row_at(syllables: [Syllable], at: Size) -> Row {
  require at + lanes <= syllables.size

  var row: Row = [0; lanes]
  for k in 0..lanes { row[k] = word_of(syllables[at + k]) }
  row
}

// The low and then the high half of each lane. This costs no instruction.
pub inline fn halves_of(row: Row) -> [u16; 2 * lanes] {
  var halves = [u16(0); 2 * lanes]
  for k in 0..lanes {
    (halves[2 * k], halves[2 * k + 1]) = (u16(row[k] & 0xffff), u16(row[k] >> 16))
  }

  halves
}
