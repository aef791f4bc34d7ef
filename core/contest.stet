// Measures syllables of one cell against the centres that contend for it, and adds up the ones that
// each centre wins.

import ./blocks { Block, BlockSize, block_rows, block_size, cut_into_blocks, read_ahead }
import ./geometry { Syllable, feature_count }
import ./grid { Run, max_patch_size, word_at }
import ./packed { Lane, Sums, WideSums, Winnings, Word, group_size, max_word }
import ./rows { Row, lanes }
import ./scoring { Duel, Features, Scorer }
import ./tally { Tally }

// A syllable's margin is stored as the runner-up's score less the winner's, without this many low
// bits, and at most 255. Both of those round it down.
pub type MarginShift = Int where 8 <= it < 32

// One thread's scratch space.
pub type Contest {
  corner: Syllable = [0; feature_count],
  scorers: List<Scorer> = [],
  winnings: List<Winnings> = [],
  blocks: List<Block> = [],
}

pub fn Contest.new() -> Contest {
  var contest = Contest {}
  contest.blocks.reserve(2 * max_patch_size / block_size)
  contest
}

pub fn Contest.start(edit self, corner: Syllable) {
  @corner = corner
  @scorers.clear()
}

pub fn Contest.enter(edit self, scorer: Scorer) { @scorers.push(scorer) }

// Contenders are numbered in the order that they were entered.
pub fn Contest.won_by(self, contender: Size) -> Tally {
  Tally.of_offsets(@corner, u16(@winnings[contender].count), @winnings[contender].offsets)
}

// `offsets` needs padding after the last run.
pub fn Contest.measure(edit self, offsets: [u16], runs: [Run]) {
  var no_margins = [u8(0); 0]
  @measure_any<0>(offsets, runs, 8, edit no_margins)
}

// This also writes each syllable's margin, in order. `margins` needs padding too.
pub fn Contest.measure_margins(
  edit self,
  offsets: [u16],
  runs: [Run],
  shift: MarginShift,
  edit margins: [u8],
) {
  @measure_any<1>(offsets, runs, shift, edit margins)
}

fn Contest.measure_any<margin_bytes>(
  edit self,
  offsets: [u16],
  runs: [Run],
  shift: MarginShift,
  edit margins: [u8],
) {
  cut_into_blocks(runs, offsets, edit @blocks)
  @winnings.clear()
  @winnings.grow_to(@scorers.size, Winnings {})
  match @scorers.size {
    1 => @measure_few<1, margin_bytes>(offsets, shift, edit margins)
    2 => @measure_few<2, margin_bytes>(offsets, shift, edit margins)
    3 => @measure_few<3, margin_bytes>(offsets, shift, edit margins)
    4 => @measure_few<4, margin_bytes>(offsets, shift, edit margins)
    else => @measure_many<margin_bytes>(offsets, shift, edit margins)
  }

  // Each run's last row was filled up with syllables at the corner, which add only to a count.
  at_corner = @scorers.find_min_by(scorer => scorer.base) else panic("a cell has a contender")
  @winnings[at_corner].count -= u32(runs.sum(run => run.size.round_up(lanes) - run.size))
}

// Nearly every cell has few enough contenders for their scorers and sums to stay in registers.
simd fn Contest.measure_few<n, margin_bytes>(
  edit self,
  offsets: [u16],
  shift: MarginShift,
  edit margins: [u8],
) {
  require n >= 1, @scorers.size == n, @winnings.size == n

  var scorers = [@scorers[0]; n], written: Size = 0
  for c in 0..n { scorers[c] = @scorers[c] }
  duel = Duel.of(scorers[0], scorers[n - 1])
  for group in 0..@blocks.size by group_size {
    var wide = [WideSums.empty(); n]
    for b in group..min(group + group_size, @blocks.size) {
      read_ahead(@blocks, b, offsets)
      Block { start, size } = @blocks[b]
      own = offsets[start..start + size + lanes]
      edit own_margins = margins[written..written + margin_bytes * (size + lanes)]
      var sums = [Sums.empty(); n]
      for r in 0..(size + lanes - 1) / lanes {
        words = words_at(own, size, r * lanes)
        sums[0] = sums[0].plus(words, _ => true)
        if n == 2 {
          leads = duel.leads(row_of(words))
          sums[n - 1] = sums[n - 1].plus(words, k => leads[k] < 0)
          if margin_bytes > 0 {
            write_margins(k => u32(leads[k].abs()) >> (shift - 8), edit own_margins[r * lanes..])
          }
        } else if n > 2 {
          features = Features.of(row_of(words))
          var scores = [[i32(0); lanes]; n]
          for c in 0..n { scores[c] = scorers[c].scores(features) }
          var best = Best.of(scores[0], scores[n - 1])
          for c in 1..n - 1 { best.challenge(scores[c]) }
          for c in 1..n {
            sums[c] = sums[c].plus(words, k => scores[c][k] == best.least[k])
          }

          if margin_bytes > 0 {
            write_margins(k => best.lead(k) >> shift, edit own_margins[r * lanes..])
          }
        }
      }

      for c in 0..n { wide[c] = wide[c].plus(sums[c]) }
      written += margin_bytes * size
    }

    for c in 0..n { @winnings[c].add(wide[c]) }
  }

  // The first contender was given every syllable, which saves a comparison.
  for c in 1..n { @winnings[0].take_away(@winnings[c]) }
}

// This finds a block's winners first, and then adds them up for one contender at a time.
simd fn Contest.measure_many<margin_bytes>(
  edit self,
  offsets: [u16],
  shift: MarginShift,
  edit margins: [u8],
) {
  require @scorers.size >= 2, @winnings.size == @scorers.size

  var words: [[Word; lanes]; block_rows] = [[0; lanes]; block_rows]
  var ranks = [[i32(0); lanes]; block_rows], written: Size = 0
  for b in 0..@blocks.size {
    read_ahead(@blocks, b, offsets)
    Block { start, size } = @blocks[b]
    own = offsets[start..start + size + lanes]
    edit own_margins = margins[written..written + margin_bytes * (size + lanes)]
    rows = (size + lanes - 1) / lanes
    for r in 0..rows {
      words[r] = words_at(own, size, r * lanes)
      features = Features.of(row_of(words[r]))
      var best = Best.of(@scorers[0].scores(features), @scorers[1].scores(features))
      for scorer in @scorers[2..] { best.challenge(scorer.scores(features)) }
      if margin_bytes > 0 {
        write_margins(k => best.lead(k) >> shift, edit own_margins[r * lanes..])
      }

      for k in 0..lanes { ranks[r][k] = best.least[k] & 255 }
    }

    for c, scorer in @scorers {
      var sums = Sums.empty()
      for r in 0..rows {
        sums = sums.plus(words[r], k => ranks[r][k] == scorer.base & 255)
      }

      @winnings[c].add(WideSums.empty().plus(sums))
    }

    written += margin_bytes * size
  }
}

// Read from the right place, this clears the lanes that are past the end of a block.
const end_mask: List<Word> = List.filled_by(block_size + lanes, at => {
  if at < block_size { max_word } else { 0 }
})

inline fn words_at(block: [u16], size: BlockSize, at: Size) -> [Word; lanes] {
  require at <= size, at + lanes <= block.size

  var words: [Word; lanes] = [0; lanes]
  for k in 0..lanes {
    words[k] = word_at(block[at + k]) & end_mask[block_size - size + at + k]
  }

  words
}

inline fn row_of(words: [Word; lanes]) -> Row {
  var row: Row = [0; lanes]
  for k in 0..lanes { row[k] = words[k] }
  row
}

// Each lane's two lowest scores.
type Best { least: [i32; lanes], second: [i32; lanes] }

inline fn Best.of(a: [i32; lanes], b: [i32; lanes]) -> Best {
  var least = [i32(0); lanes], second = [i32(0); lanes]
  for k in 0..lanes { (least[k], second[k]) = (min(a[k], b[k]), max(a[k], b[k])) }
  Best { least, second }
}

inline fn Best.challenge(edit self, scores: [i32; lanes]) {
  for k in 0..lanes {
    @second[k] = min(@second[k], max(@least[k], scores[k]))
    @least[k] = min(@least[k], scores[k])
  }
}

// An unsigned subtraction gives the exact distance from any i32 to a larger one.
inline fn Best.lead(self, k: Lane) -> u32 { u32.wrap(@second[k]) -% u32.wrap(@least[k]) }

inline fn write_margins(margin: pure fn(Lane) -> u32, edit margins: [u8]) {
  require margins.size >= lanes

  for k in 0..lanes { margins[k] = u8(min(margin(k), 255)) }
}
