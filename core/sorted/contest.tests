import random
import ../geometry { Point, nearest, point_of, squared_distance }
import ../helpers { nudged }
import ../rows { word_of }
import ./grid { max_patch_size, padding }
import ./scoring { Scorers }

fn expect_measured(corner: Syllable, offsets: [u16], runs: [Run], centres: [Point]) {
  var contest = Contest.new(), margins = List.filled(offsets.size, u8(0))
  scorers = Scorers.of(centres)
  contest.start(corner)
  for label in 0..centres.size { contest.enter(scorers.from_corner(corner, u8(label))) }
  var without_margins = copy contest
  contest.measure_margins(offsets, runs, 12, edit margins)
  without_margins.measure(offsets, runs)

  var tallies = List.filled(centres.size, Tally.empty())
  for at, offset in runs.flat_map(run => offsets[run.start..run.start + run.size].list()) {
    syllable = (word_of(corner) + word_at(offset)).le_bytes()
    label = nearest(point_of(syllable), centres)
    tallies[label] = tallies[label].plus(Tally.of(syllable))
    squares = centres.map(centre => Int(squared_distance(point_of(syllable), centre))).sorted()
    if squares is [least, second, ..] {
      lead = 2 * (second - least)
      expect min((lead - 511) >> 12, 255) <= margins[at] <= (lead + 511) >> 12
    }
  }

  for label, tally in tallies {
    expect contest.won_by(label) == tally and without_margins.won_by(label) == tally
  }
}

type Few = Int where 1 <= it <= 6

test "each contender wins the syllables that it's nearest to" (seed: Int, contenders: Few) {
  var rng = random.new(seed)
  corner = (u32.wrap(rng.next()) & 0xf0f0_f0f0).le_bytes()
  stride = [1, 64, 333, 9000][rng.below(4)]
  middle = point_of((word_of(corner) + 0x0707_0707).le_bytes())
  centres = List.filled_by(contenders, _ => nudged(middle, 3, edit rng, stride))

  offsets = List.filled_by(450 + padding, _ => u16.wrap(rng.next()))
  runs = List.filled_by(3, r => Run { start: 150 * r, size: rng.below(151) })
  expect_measured(corner, offsets, runs, centres)
}

test "a full patch of the loudest syllables doesn't overflow" {
  offsets = List.filled(max_patch_size + padding, u16.max_value())
  expect_measured([240; 4], offsets, [Run { start: 0, size: max_patch_size }], [[0; 4]])
}

// Each count of contenders has its own loop, and the first contender's sums are found by
// subtracting.
test "any contender can win a full patch of the loudest syllables" {
  (count, is_first) = (each(2..=5), each(true, false))
  winner = if is_first { 0 } else { count - 1 }
  centres = List.filled_by(count, c => point_of(if c == winner { [255; 4] } else { [0; 4] }))
  scorers = Scorers.of(centres)
  var contest = Contest.new()
  contest.start([240; 4])
  for c in 0..count { contest.enter(scorers.from_corner([240; 4], u8(c))) }

  offsets = List.filled(max_patch_size + padding, u16.max_value())
  contest.measure(offsets, [Run { start: 0, size: max_patch_size }])
  for c in 0..count {
    size = if c == winner { max_patch_size } else { 0 }
    expect contest.won_by(c).count == size and contest.won_by(c).sums.all(sum => sum == 255 * size)
  }
}
