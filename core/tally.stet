// A cluster's running sums. They're exact integers, so they come out the same in any order.

must only panic explicitly

import ./geometry { Coordinate, Point, Syllable, feature_count, steps_per_unit }
import ./model { count_part, part_count, total }

// No list can be longer than this.
pub const max_syllables = 1 << 48

type Count = Int where 0 <= it <= max_syllables
type Sum = Int where 0 <= it <= 255 * max_syllables

pub type Tally {
  pub readonly count: Count = 0,
  pub readonly sums: [Sum; feature_count] = [0; feature_count],
}
  where sums[0] <= 255 * count,
    sums[1] <= 255 * count,
    sums[2] <= 255 * count,
    sums[3] <= 255 * count

pub spec fn Tally.part(self, p: Int) -> Int {
  if 0 <= p < count_part { @sums[p] } else { @count }
}

// Each cluster's tally is that of the syllables which are nearest to its centre.
pub spec fn are_totals(tallies: [Tally], syllables: [Syllable], centres: [Point]) -> Bool {
  tallies.size == centres.size and every label in 0..centres.size {
    every p in 0..part_count {
      tallies[label].part(p) == total(syllables, centres, label, p)
    }
  }
}

pub fn Tally.empty() -> Tally {
  claim every p in 0..part_count { result.part(p) == 0 }

  Tally {}
}

pub inline fn Tally.of(syllable: Syllable) -> Tally {
  claim result.count == 1
  claim every f in 0..feature_count { result.sums[f] == syllable[f] }

  Tally { count: 1, sums: [syllable[0], syllable[1], syllable[2], syllable[3]] }
}

// The tally of `count` syllables, given the sums of their offsets from `corner`.
pub fn Tally.of_offsets(corner: Syllable, count: u16, offsets: [u32; feature_count]) -> Tally {
  require every f in 0..feature_count { offsets[f] <= (255 - Int(corner[f])) * count }
  claim never panics
  claim result.count == count
  claim every f in 0..feature_count { result.sums[f] == Int(corner[f]) * count + offsets[f] }

  Tally {
    count,
    sums: [
      Int(corner[0]) * count + offsets[0],
      Int(corner[1]) * count + offsets[1],
      Int(corner[2]) * count + offsets[2],
      Int(corner[3]) * count + offsets[3],
    ],
  }
}

pub inline fn Tally.plus(self, other: Tally) -> Tally {
  require @count + other.count <= max_syllables
  claim never panics
  claim result.count == @count + other.count
  claim every f in 0..feature_count { result.sums[f] == @sums[f] + other.sums[f] }

  (a, b) = (@sums, other.sums)
  Tally { count: @count + other.count, sums: [a[0] + b[0], a[1] + b[1], a[2] + b[2], a[3] + b[3]] }
}

// Takes away syllables that were added earlier.
pub fn Tally.minus(self, other: Tally) -> Tally {
  require other.count <= @count
  require every f in 0..feature_count {
    0 <= @sums[f] - other.sums[f] <= 255 * (@count - other.count)
  }

  claim never panics
  claim result.count == @count - other.count
  claim every f in 0..feature_count { result.sums[f] == @sums[f] - other.sums[f] }

  (a, b) = (@sums, other.sums)
  Tally { count: @count - other.count, sums: [a[0] - b[0], a[1] - b[1], a[2] - b[2], a[3] - b[3]] }
}

// Returns the mean to the nearest step, with halves rounded up, or none if there are no syllables.
pub fn Tally.mean(self) -> Point? {
  claim never panics
  claim (result is none) == (@count == 0)
  claim if result is some(centre) {
    every f in 0..feature_count { -@count < 2 * (centre[f] * @count - 64 * @sums[f]) <= @count }
  }

  claim if result is some(centre) {
    every f in 0..feature_count { centre[f] == (128 * @sums[f] + @count) / (2 * @count) }
  }

  if @count == 0 { return none }
  [
    mean_in_steps(@sums[0], @count),
    mean_in_steps(@sums[1], @count),
    mean_in_steps(@sums[2], @count),
    mean_in_steps(@sums[3], @count),
  ]
}

fn mean_in_steps(sum: Sum, count: Count) -> Coordinate {
  require count > 0, sum <= 255 * count
  claim -count < 2 * (result * count - 64 * sum) <= count

  i16((2 * steps_per_unit * sum + count) / (2 * count))
}
