// Measures syllables of one cell against the centres that contend for it, and adds up the ones that
// each centre wins.

import ./geometry { Syllable }
import ./grid { Run, word_at }
import ./rows { Row, lanes }
import ./scoring { Features, Scorer }
import ./tally { Tally }

// A syllable's margin is stored as the runner-up's score less the winner's, without this many low
// bits, and at most 255. Both of those round it down.
pub type MarginShift = Int where 0 <= it < 32

// An offset is at most 15, so a byte can hold the sum of this many.
const block_rows = 16
const block_size = block_rows * lanes

type Word = u32 where it <= 0x0f0f_0f0f

// Rows that have been measured, but not yet added up. A lane with no syllable has no winner.
type Block {
  words: [Word; block_size] = [0; block_size],
  winners: [i32; block_size] = [no_winner; block_size],
}

const no_winner = -1

// How many syllables a contender has won, and the sums of their offsets.
type Winnings { count: u16 = 0, offsets: [u32; 4] = [0; 4] }

// One thread's scratch space.
pub type Contest {
  corner: Syllable = [0; 4],
  scorers: List<Scorer> = [],
  winnings: List<Winnings> = [],
  block: Block = Block {},
}

pub fn Contest.new() -> Contest { Contest {} }

pub fn Contest.start(edit self, corner: Syllable) {
  @corner = corner
  @scorers.clear()
  @winnings.clear()
}

pub fn Contest.enter(edit self, scorer: Scorer) {
  @scorers.push(scorer)
  @winnings.push(Winnings {})
}

// Contenders are numbered in the order that they were entered.
pub fn Contest.won_by(self, contender: Size) -> Tally {
  Tally.of_offsets(@corner, @winnings[contender].count, @winnings[contender].offsets)
}

// `offsets` needs padding after the last run.
pub fn Contest.measure(edit self, offsets: [u16], runs: [Run]) {
  var no_margins = [u8(0); 0]
  @measure_any<0>(offsets, runs, 0, edit no_margins)
}

// This also writes each syllable's margin, in order. `margins` needs padding too.
pub fn Contest.measure_margins(
  edit self,
  offsets: [u16],
  runs: [Run],
  shift: MarginShift,
  edit margins: [u8],
) {
  @measure_any<1>(offsets, runs, shift, edit margins)
}

fn Contest.measure_any<margin_bytes>(
  edit self,
  offsets: [u16],
  runs: [Run],
  shift: MarginShift,
  edit margins: [u8],
) {
  match @scorers.size {
    1 => @measure_runs<1, margin_bytes>(offsets, runs, shift, edit margins)
    2 => @measure_runs<2, margin_bytes>(offsets, runs, shift, edit margins)
    else => @measure_runs<3, margin_bytes>(offsets, runs, shift, edit margins)
  }
}

// The first n scorers stay in registers. Few cells have more than three.
simd fn Contest.measure_runs<n, margin_bytes>(
  edit self,
  offsets: [u16],
  runs: [Run],
  shift: MarginShift,
  edit margins: [u8],
) {
  require @scorers.size >= n, n >= 1

  var first = [@scorers[0]; n]
  for c in 0..n { first[c] = @scorers[c] }

  var filled: Size = 0, written: Size = 0
  for r, run in runs {
    next = runs[min(r + 1, runs.size - 1)].start
    own = offsets[run.start..run.start + run.size + lanes]
    edit own_margins = margins[written..written + margin_bytes * (run.size + lanes)]
    for at in 0..run.size by lanes {
      offsets.prefetch(
        if at + 512 < run.size { run.start + at + 512 } else { next + min(at, at + 512 - run.size) }
      )
      var words: [Word; lanes] = [0; lanes], row: Row = [0; lanes]
      for k in 0..lanes { words[k] = word_at(own[at + k]) }
      for k in 0..lanes { row[k] = words[k] }
      features = Features.of(row)
      var best = Best { least: first[0].scores(features), second: [i32.max_value(); lanes] }
      for c in 1..n { best.challenge(first[c].scores(features)) }
      if n == 3 {
        for scorer in @scorers[n..] { best.challenge(scorer.scores(features)) }
      }

      if margin_bytes > 0 {
        for k in 0..lanes {
          lead = u32.wrap(best.second[k]) -% u32.wrap(best.least[k])
          own_margins[at + k] = u8(min(lead >> shift, 255))
        }
      }

      real = i32(run.size - at)
      for k in 0..lanes { @block.words[filled + k] = words[k] }
      for k in 0..lanes {
        @block.winners[filled + k] = if i32(k) < real { best.least[k] & 255 } else { no_winner }
      }

      filled += lanes
      if filled + lanes > block_size {
        for c, scorer in @scorers { @block.add_up(block_rows, scorer, edit @winnings[c]) }
        filled = 0
      }
    }

    written += margin_bytes * run.size
  }

  for c, scorer in @scorers { @block.add_up(filled / lanes, scorer, edit @winnings[c]) }
}

// Each lane's two lowest scores.
type Best { least: [i32; lanes], second: [i32; lanes] }

inline fn Best.challenge(edit self, scores: [i32; lanes]) {
  for k in 0..lanes {
    @second[k] = min(@second[k], max(@least[k], scores[k]))
    @least[k] = min(@least[k], scores[k])
  }
}

inline fn Block.add_up(self, rows: Size, scorer: Scorer, edit winnings: Winnings) {
  require rows <= block_rows

  rank = scorer.base & 255
  var sums: Row = [0; lanes], counts: Row = [0; lanes]
  for r in 0..rows {
    invariant every k in 0..lanes { sums[k] <= r * 0x0f0f_0f0f and counts[k] <= r }

    for k in 0..lanes {
      has_won = @winners[r * lanes + k] == rank
      sums[k] += if has_won { @words[r * lanes + k] } else { 0 }
      counts[k] += if has_won { 1 } else { 0 }
    }
  }

  // A sum over the lanes takes two bytes, so the even and the odd features are added separately.
  var even: u32 = 0, odd: u32 = 0, count: u32 = 0
  for k in 0..lanes { even += sums[k] & 0x00ff_00ff }
  for k in 0..lanes { odd += (sums[k] >> 8) & 0x00ff_00ff }
  for k in 0..lanes { count += counts[k] }
  winnings.count += u16(count)
  winnings.offsets[0] += even & 0xffff
  winnings.offsets[1] += odd & 0xffff
  winnings.offsets[2] += even >> 16
  winnings.offsets[3] += odd >> 16
}
