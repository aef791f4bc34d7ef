// Adds up offsets in vector lanes, with several features to a word. The claims say that each
// feature's sum is exact, so none carries into the next.

import ../geometry { feature_count }
import ../model { count_part, part_count }
import ../rows { Row, byte, lanes }
import ./blocks { block_rows }

// An offset with a byte for each feature.
pub const max_word = 0x0f0f_0f0f
pub type Word = u32 where it <= max_word

pub spec fn is_offset(word: u32) -> Bool {
  every f in 0..feature_count { byte(word, f) <= 15 }
}

// What an offset adds to each of the five totals.
pub spec fn word_part(word: u32, p: Int) -> Int {
  if 0 <= p < count_part { byte(word, p) } else { 1 }
}

pub type Lane = Int where 0 <= it < lanes
type Bit = u32 where it <= 1

// A block's sums in each lane, with a byte for each feature.
pub type Sums { pub readonly rows: u32 = 0, words: Row = [0; lanes], counts: Row = [0; lanes] }
  where rows <= block_rows,
    every k in 0..lanes { words[k] <= rows * max_word and counts[k] <= rows }
  claim every k in 0..lanes {
    every f in 0..feature_count { byte(@words[k], f) <= 15 * @rows }
  }

pub spec fn Sums.lane(self, k: Int, p: Int) -> Int {
  if not (0 <= k < lanes) { return 0 }
  if 0 <= p < count_part { byte(@words[k], p) } else { @counts[k] }
}

pub spec fn Sums.part(self, p: Int) -> Int {
  opaque

  range_list(0, lanes).sum(k => @lane(k, p))
}

pub inline fn Sums.empty() -> Sums {
  claim result.rows == 0, every p in 0..part_count { result.part(p) == 0 }

  Sums {}
}

pub inline fn Sums.plus(self, row: [Word; lanes], is_added: pure fn(Lane) -> Bool) -> Sums {
  require @rows < block_rows
  proved require every k in 0..lanes { is_offset(row[k]) }
  claim never panics
  claim result.rows == @rows + 1
  claim every k in 0..lanes {
    every p in 0..part_count {
      result.lane(k, p) == @lane(k, p) + if is_added(k) { word_part(row[k], p) } else { 0 }
    }
  }

  var words: Row = [0; lanes], counts: Row = [0; lanes], added: [Word; lanes] = [0; lanes]
  var ones: [Bit; lanes] = [0; lanes]
  for k in 0..lanes {
    added[k] = if is_added(k) { row[k] } else { 0 }
  }

  for k in 0..lanes {
    ones[k] = if is_added(k) { 1 } else { 0 }
  }

  for k in 0..lanes { words[k] = @words[k] + added[k] }
  for k in 0..lanes { counts[k] = @counts[k] + ones[k] }
  prove every k in 0..lanes {
    every f in 0..feature_count { byte(words[k], f) == byte(@words[k], f) + byte(added[k], f) }
  } by {
    bytes_add_up(@words[k], added[k], words[k])
  }

  Sums { rows: @rows + 1, words, counts }
}

proof fn bytes_add_up(a: u32, b: u32, sum: u32) {
  require sum == a + b, every f in 0..4 { byte(a, f) + byte(b, f) <= 255 }
  claim every f in 0..4 { byte(sum, f) == byte(a, f) + byte(b, f) }
}

// Two bytes hold a feature's sum over all the lanes of this many blocks.
pub const group_size = 16

// A group's sums in each lane, with features 0 and 2 in `even`, and 1 and 3 in `odd`.
pub type WideSums {
  pub readonly blocks: u32 = 0,
  even: Row = [0; lanes],
  odd: Row = [0; lanes],
  counts: Row = [0; lanes],
}
  where blocks <= group_size,
    every k in 0..lanes {
      even[k] <= blocks * low_bytes
        and odd[k] <= blocks * low_bytes
        and counts[k] <= blocks * block_rows
    }
  claim every k in 0..lanes {
    low_half(@even[k]) <= 255 * @blocks and low_half(@odd[k]) <= 255 * @blocks
  }

const low_bytes = 0x00ff_00ff

spec fn low_half(word: Int) -> Int { word.floor_mod(65_536) }
spec fn high_half(word: Int) -> Int { word.floor_div(65_536) }

spec fn WideSums.lane(self, k: Int, p: Int) -> Int {
  if not (0 <= k < lanes) { return 0 }
  match p {
    0 => low_half(@even[k])
    1 => low_half(@odd[k])
    2 => high_half(@even[k])
    3 => high_half(@odd[k])
    else => @counts[k]
  }
}

pub spec fn WideSums.part(self, p: Int) -> Int {
  opaque

  range_list(0, lanes).sum(k => @lane(k, p))
}

pub inline fn WideSums.empty() -> WideSums {
  claim result.blocks == 0, every p in 0..part_count { result.part(p) == 0 }

  WideSums {}
}

pub inline fn WideSums.plus(self, sums: Sums) -> WideSums {
  require @blocks < group_size
  claim never panics
  claim result.blocks == @blocks + 1
  claim every p in 0..part_count { result.part(p) == @part(p) + sums.part(p) }

  var even: Row = [0; lanes], odd: Row = [0; lanes], counts: Row = [0; lanes]
  for k in 0..lanes { even[k] = @even[k] + (sums.words[k] & low_bytes) }
  for k in 0..lanes { odd[k] = @odd[k] + ((sums.words[k] >> 8) & low_bytes) }
  for k in 0..lanes { counts[k] = @counts[k] + sums.counts[k] }
  prove every k in 0..lanes {
    low_half(even[k]) == low_half(@even[k]) + byte(sums.words[k], 0)
      and low_half(odd[k]) == low_half(@odd[k]) + byte(sums.words[k], 1)
      and high_half(even[k]) == high_half(@even[k]) + byte(sums.words[k], 2)
      and high_half(odd[k]) == high_half(@odd[k]) + byte(sums.words[k], 3)
  } by {
    bytes_spread_out(sums.words[k])
  }

  wide = WideSums { blocks: @blocks + 1, even, odd, counts }
  prove every p in 0..part_count { wide.part(p) == @part(p) + sums.part(p) } by {
    prove every k in 0..lanes { wide.lane(k, p) == @lane(k, p) + sums.lane(k, p) }
    unfold wide.part(p)
    unfold @part(p)
    unfold sums.part(p)
  }

  wide
}

proof fn bytes_spread_out(word: u32) {
  claim word & low_bytes == byte(word, 0) + 65_536 * byte(word, 2)
  claim (word >> 8) & low_bytes == byte(word, 1) + 65_536 * byte(word, 3)
}

// How many syllables a contender has won, and the sums of their offsets.
pub data Winnings { count: u32 = 0, offsets: [u32; feature_count] = [0; feature_count] }

pub spec fn Winnings.part(self, p: Int) -> Int {
  if 0 <= p < count_part { @offsets[p] } else { @count }
}

pub inline fn Winnings.add(edit self, wide: WideSums) {
  claim every p in 0..part_count { @part(p) == (old self).part(p) + wide.part(p) }

  (even, odd, count) = (across_lanes(wide.even), across_lanes(wide.odd), across_lanes(wide.counts))
  proof lanes_add_up(wide, lanes)

  prove even & 0xffff == wide.part(0) and even >> 16 == wide.part(2)
  prove odd & 0xffff == wide.part(1) and odd >> 16 == wide.part(3)
  prove count == wide.part(count_part)

  @count += count
  @offsets[0] += even & 0xffff
  @offsets[1] += odd & 0xffff
  @offsets[2] += even >> 16
  @offsets[3] += odd >> 16
}

proof fn lanes_add_up(wide: WideSums, n: Int) {
  require 0 <= n <= lanes
  decreases n

  spec done = range_list(0, n)

  claim wide.even[..n].sum()
    == done.sum(k => wide.lane(k, 0)) + 65_536 * done.sum(k => wide.lane(k, 2))
  claim wide.odd[..n].sum()
    == done.sum(k => wide.lane(k, 1)) + 65_536 * done.sum(k => wide.lane(k, 3))
  claim wide.counts[..n].sum() == done.sum(k => wide.lane(k, count_part))
  claim 0 <= done.sum(k => wide.lane(k, 0)) <= n * 255 * group_size
  claim 0 <= done.sum(k => wide.lane(k, 1)) <= n * 255 * group_size

  if n > 0 { lanes_add_up(wide, n - 1) }
}

inline fn across_lanes(row: Row) -> u32 {
  require every k in 0..lanes { row[k] < 1 << 28 }
  claim result == row.sum()

  var total: u32 = 0
  for k in 0..lanes {
    invariant total <= k * ((1 << 28) - 1)

    total += row[k]
  }

  total
}

pub inline fn Winnings.take_away(edit self, other: Winnings) {
  claim every p in 0..part_count { @part(p) == (old self).part(p) - other.part(p) }

  @count -= other.count
  for f in 0..feature_count { @offsets[f] -= other.offsets[f] }
}
