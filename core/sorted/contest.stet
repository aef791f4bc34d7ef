// Measures syllables of one cell against the centres that contend for it, and adds up the ones that
// each centre wins.

part proofs/contest

import ../bounds { shifts_keep_order }
import ../geometry { Syllable, feature_count }
import ../model { count_part, part_count }
import ../rows { Row, lanes }
import ../tally { Tally }
import ./blocks {
  Block, BlockSize, block_rows, block_size, blocks_fit, cut_into_blocks, in_blocks, prefetch_ahead,
  spare_lanes,
}
import ./grid { Run, gathered, max_patch_size, piece, runs_fit, word_at }
import ./packed { Lane, Sums, WideSums, Winnings, Word, group_size, is_offset, max_word, word_part }
import ./scoring { Duel, Features, Scorer }

// A syllable's margin is stored as the runner-up's score less the winner's, without this many low
// bits, and at most 255. Both of those round it down.
pub type MarginShift = Int where 8 <= it < 32

// No two of these ever give the same score.
pub spec fn are_distinct(scorers: [Scorer]) -> Bool {
  every c in 0..scorers.size {
    every d in 0..scorers.size { c == d or scorers[c].rank() != scorers[d].rank() }
  }
}

pub spec fn wins(scorers: [Scorer], c: Int, word: u32) -> Bool {
  0 <= c < scorers.size
    and every d in 0..scorers.size { d == c or scorers[c].score(word) < scorers[d].score(word) }
}

// This stands for all of the contenders together.
pub const everyone = -1

// What an offset adds to one of a contender's totals.
pub spec fn gain(scorers: [Scorer], c: Int, word: u32, p: Int) -> Int {
  opaque

  if c == everyone or wins(scorers, c, word) { word_part(word, p) } else { 0 }
}

pub spec fn won(scorers: [Scorer], c: Int, offsets: [u16], p: Int) -> Int {
  offsets.sum(offset => gain(scorers, c, word_at(offset), p))
}

// The same for the syllables that the offsets stand for.
pub spec fn prize(corner: Syllable, scorers: [Scorer], c: Int, offsets: [u16], p: Int) -> Int {
  count = won(scorers, c, offsets, count_part)
  if 0 <= p < count_part { corner[p] * count + won(scorers, c, offsets, p) } else { count }
}

// The winner leads every other contender by this margin, give or take a duel's rounding.
pub spec fn is_margin(margin: Int, shift: MarginShift, scorers: [Scorer], word: u32) -> Bool {
  opaque

  every c in 0..scorers.size {
    every d in 0..scorers.size {
      if c != d and wins(scorers, c, word) {
        margin <= (scorers[d].score(word) - scorers[c].score(word) + 255) >> shift
      }
    }
  }
}

pub spec fn are_margins(
  margins: [u8],
  shift: MarginShift,
  scorers: [Scorer],
  offsets: [u16],
) -> Bool {
  offsets.size <= margins.size
    and every at in 0..offsets.size { is_margin(margins[at], shift, scorers, word_at(offsets[at])) }
}

// One thread's scratch space.
pub type Contest {
  pub readonly corner: Syllable = [0; feature_count],
  pub readonly scorers: List<Scorer> = [],
  winnings: List<Winnings> = [],
  blocks: List<Block> = [],
}

pub spec fn Contest.has_measured(self, offsets: [u16]) -> Bool {
  every c in 0..@scorers.size {
    every p in 0..part_count { @total(c, p) == prize(@corner, @scorers, c, offsets, p) }
  }
}

pub spec fn Contest.total(self, contender: Int, p: Int) -> Int {
  own = @winnings.get(contender) else return 0
  if 0 <= p < count_part {
    @corner[p] * own.part(count_part) + own.part(p)
  } else {
    own.part(count_part)
  }
}

pub fn Contest.new() -> Contest {
  var contest = Contest {}
  contest.blocks.reserve(2 * max_patch_size / block_size)
  contest
}

pub fn Contest.start(edit self, corner: Syllable) {
  @corner = corner
  @scorers.clear()
}

pub fn Contest.enter(edit self, scorer: Scorer) { @scorers.push(scorer) }

// Contenders are numbered in the order that they were entered.
pub fn Contest.won_by(self, contender: Size) -> Tally {
  claim every p in 0..part_count { result.part(p) == @total(contender, p) }

  Tally.of_offsets(@corner, u16(@winnings[contender].count), @winnings[contender].offsets)
}

// `offsets` needs padding after the last run.
pub fn Contest.measure(edit self, offsets: [u16], runs: [Run]) {
  proved require are_distinct(@scorers), runs_fit(offsets, runs)
  claim @corner == old @corner, @scorers == old @scorers, @has_measured(gathered(offsets, runs))

  var no_margins = [u8(0); 0]
  @measure_any<0>(offsets, runs, 8, edit no_margins)
}

// This also writes each syllable's margin, in order. `margins` needs padding too.
pub fn Contest.measure_margins(
  edit self,
  offsets: [u16],
  runs: [Run],
  shift: MarginShift,
  edit margins: [u8],
) {
  proved require are_distinct(@scorers), runs_fit(offsets, runs)
  claim @corner == old @corner, @scorers == old @scorers, @has_measured(gathered(offsets, runs))
  claim are_margins(margins, shift, @scorers, gathered(offsets, runs))

  @measure_any<1>(offsets, runs, shift, edit margins)
}

fn Contest.measure_any<margin_bytes>(
  edit self,
  offsets: [u16],
  runs: [Run],
  shift: MarginShift,
  edit margins: [u8],
) {
  proved require are_distinct(@scorers), runs_fit(offsets, runs)
  claim @corner == old @corner, @scorers == old @scorers, @has_measured(gathered(offsets, runs))
  claim margin_bytes == 0 or are_margins(margins, shift, @scorers, gathered(offsets, runs))

  cut_into_blocks(runs, offsets, edit @blocks)
  @winnings.clear()
  @winnings.grow_to(@scorers.size, Winnings {})
  (scorers, blocks) = (@scorers[..], @blocks[..])
  edit winnings = @winnings[..]
  match scorers.size {
    1 => measure_few<1, margin_bytes>(scorers, offsets, blocks, shift, edit winnings, edit margins)
    2 => measure_few<2, margin_bytes>(scorers, offsets, blocks, shift, edit winnings, edit margins)
    3 => measure_few<3, margin_bytes>(scorers, offsets, blocks, shift, edit winnings, edit margins)
    4 => measure_few<4, margin_bytes>(scorers, offsets, blocks, shift, edit winnings, edit margins)
    else => measure_many<margin_bytes>(scorers, offsets, blocks, shift, edit winnings, edit margins)
  }

  // Each run's last row was filled up with syllables at the corner, which add only to a count.
  at_corner = scorers.find_min_by(scorer => scorer.base) else panic("a cell has a contender")
  spare = runs.sum(run => run.size.round_up(lanes) - run.size)
  prove spare == blocks.sum(block => spare_lanes(block.size))
  proof padding_is_at_corner(scorers, at_corner, offsets, blocks)
  winnings[at_corner].count -= u32(spare)
}

// Nearly every cell has few enough contenders for their scorers and sums to stay in registers.
simd fn measure_few<n, margin_bytes>(
  all_scorers: [Scorer],
  offsets: [u16],
  blocks: [Block],
  shift: MarginShift,
  edit winnings: [Winnings],
  edit margins: [u8],
) {
  require n >= 1, all_scorers.size == n, winnings.size == n
  proved require are_distinct(all_scorers), blocks_fit(offsets, blocks)
  proved require are_winnings(winnings, all_scorers, [])
  claim are_winnings(winnings, all_scorers, in_rows(offsets, blocks))
  claim margin_bytes == 0 or are_margins(margins, shift, all_scorers, in_blocks(offsets, blocks))

  var scorers = [all_scorers[0]; n], written: Size = 0, group: Size = 0
  for c in 0..n { scorers[c] = all_scorers[c] }
  prove scorers[..] == all_scorers
  duel = Duel.of(scorers[0], scorers[n - 1])
  while group < blocks.size {
    invariant group <= blocks.size
    invariant every c in 0..n {
      every p in 0..part_count {
        winnings[c].part(p) == won(all_scorers, counted(c), in_rows(offsets, blocks[..group]), p)
      }
    }

    invariant written == margin_bytes * in_blocks(offsets, blocks[..group]).size
    invariant margin_bytes == 0
      or are_margins(margins, shift, all_scorers, in_blocks(offsets, blocks[..group]))

    var wide = [WideSums.empty(); n]
    end = min(group + group_size, blocks.size)
    for b in group..end {
      invariant every c in 0..n { wide[c].blocks == b - group }
      invariant every c in 0..n {
        every p in 0..part_count {
          winnings[c].part(p) + wide[c].part(p)
            == won(all_scorers, counted(c), in_rows(offsets, blocks[..b]), p)
        }
      }

      invariant written == margin_bytes * in_blocks(offsets, blocks[..b]).size
      invariant margin_bytes == 0
        or are_margins(margins, shift, all_scorers, in_blocks(offsets, blocks[..b]))

      prefetch_ahead(blocks, b, offsets)
      Block { start, size } = blocks[b]
      own = offsets[start..start + size + lanes]
      edit own_margins = margins[written..written + margin_bytes * (size + lanes)]
      sums = measure_block<n, margin_bytes>(scorers, duel, own, size, shift, edit own_margins)
      proof next_block(all_scorers, offsets, blocks, b, own[..size])
      for c in 0..n { wide[c] = wide[c].plus(sums[c]) }
      written += margin_bytes * size
    }

    for c in 0..n { winnings[c].add(wide[c]) }
    group = end
  }

  // The first contender was given every syllable, which saves a comparison.
  proof one_wins_each(all_scorers, in_rows(offsets, blocks))
  spec rows = in_rows(offsets, blocks)
  for c in 1..n {
    invariant every d in 1..n {
      every p in 0..part_count { winnings[d].part(p) == won(all_scorers, d, rows, p) }
    }

    invariant every p in 0..part_count {
      winnings[0].part(p) == won(all_scorers, 0, rows, p) + won_from(all_scorers, c, rows, p)
    }

    winnings[0].take_away(winnings[c])
  }
}

inline fn measure_block<n, margin_bytes>(
  scorers: [Scorer; n],
  duel: Duel,
  block: [u16],
  size: BlockSize,
  shift: MarginShift,
  edit margins: [u8],
) -> [Sums; n] {
  require n >= 1, block.size == size + lanes, margins.size == margin_bytes * (size + lanes)
  proved require are_distinct(scorers), duel.is_between(scorers[0], scorers[n - 1])
  claim every c in 0..n {
    every p in 0..part_count {
      result[c].part(p) == won(scorers, counted(c), padded(block[..size]), p)
    }
  }

  claim margin_bytes == 0 or are_margins(margins, shift, scorers, block[..size])

  var sums = [Sums.empty(); n]
  for r in 0..(size + lanes - 1) / lanes {
    invariant margin_bytes == 0
      or are_margins(margins, shift, scorers, block[..min(r * lanes, size)])

    words = words_at(block, size, r * lanes)
    spec before = sums
    edit row_margins = margins[margin_bytes * r * lanes..margin_bytes * (r + 1) * lanes]
    measure_row<n, margin_bytes>(scorers, duel, words, shift, edit sums, edit row_margins)
    prove every c in 0..n {
      every p in 0..part_count {
        sums[c].part(p) == won_in_rows(scorers, counted(c), block[..size], r + 1, p)
      }
    } by {
      row_is_added(before[c], sums[c], scorers, counted(c), words, block[..size], r)
    }
  }

  sums
}

inline fn measure_row<n, margin_bytes>(
  scorers: [Scorer; n],
  duel: Duel,
  words: [Word; lanes],
  shift: MarginShift,
  edit sums: [Sums; n],
  edit margins: [u8],
) {
  require n >= 1, margins.size == margin_bytes * lanes
  proved require are_distinct(scorers), duel.is_between(scorers[0], scorers[n - 1])
  proved require every k in 0..lanes { is_offset(words[k]) }
  claim every c in 0..n { adds_row((old sums)[c], sums[c], scorers, counted(c), words) }
  claim margin_bytes == 0 or every k in 0..lanes { is_margin(margins[k], shift, scorers, words[k]) }

  sums[0] = sums[0].plus(words, _ => true)
  if n == 2 {
    leads = duel.leads(row_of(words))
    prove every k in 0..lanes {
      (leads[k] < 0) == wins(scorers, 1, words[k])
        and is_margin(min(u32(leads[k].abs()) >> (shift - 8), 255), shift, scorers, words[k])
    } by {
      duel_decides(scorers, duel, words[k], leads[k], shift)
    }

    sums[n - 1] = sums[n - 1].plus(words, k => leads[k] < 0)
    if margin_bytes > 0 {
      write_margins(k => u32(leads[k].abs()) >> (shift - 8), edit margins)
    }
  } else if n > 2 {
    features = Features.of(row_of(words))
    var scores = [[i32(0); lanes]; n]
    for c in 0..n { scores[c] = scorers[c].scores(features) }
    var best = Best.of(scores[0], scores[1])
    proof best_of_two(best, scorers, words)
    for c in 2..n {
      invariant best.is_of(scorers, c, words)

      spec before = best
      best.challenge(scores[c])
      proof best_of_one_more(before, best, scorers, c, words)
    }

    proof best_decides(best, scorers, words, shift)
    prove every c in 0..n {
      every k in 0..lanes {
        (scores[c][k] == best.least[k]) == wins(scorers, c, words[k])
      }
    }

    for c in 1..n {
      invariant every d in 0..c { adds_row((old sums)[d], sums[d], scorers, counted(d), words) }
      invariant every d in c..n { sums[d] == (old sums)[d] }

      own = scores[c]
      sums[c] = sums[c].plus(words, k => own[k] == best.least[k])
    }

    if margin_bytes > 0 { write_margins(k => best.lead(k) >> shift, edit margins) }
  }
}

// This finds a block's winners first, and then adds them up for one contender at a time.
simd fn measure_many<margin_bytes>(
  scorers: [Scorer],
  offsets: [u16],
  blocks: [Block],
  shift: MarginShift,
  edit winnings: [Winnings],
  edit margins: [u8],
) {
  require scorers.size >= 2, winnings.size == scorers.size
  proved require are_distinct(scorers),
    blocks_fit(offsets, blocks),
    are_winnings(winnings, scorers, [])
  claim are_winnings(winnings, scorers, in_rows(offsets, blocks))
  claim margin_bytes == 0 or are_margins(margins, shift, scorers, in_blocks(offsets, blocks))

  var judged = Judged {}, written: Size = 0
  for b in 0..blocks.size {
    invariant written == margin_bytes * in_blocks(offsets, blocks[..b]).size
    invariant margin_bytes == 0
      or are_margins(margins, shift, scorers, in_blocks(offsets, blocks[..b]))

    prefetch_ahead(blocks, b, offsets)
    Block { start, size } = blocks[b]
    own = offsets[start..start + size + lanes]
    edit own_margins = margins[written..written + margin_bytes * (size + lanes)]
    judged.judge<margin_bytes>(scorers, own, size, shift, edit own_margins)
    proof next_block(scorers, offsets, blocks, b, own[..size])
    for c in 0..scorers.size {
      invariant every d in 0..scorers.size {
        every p in 0..part_count {
          winnings[d].part(p)
            == won(scorers, d, in_rows(offsets, blocks[..if d < c { b + 1 } else { b }]), p)
        }
      }

      sums = judged.sums_for(scorers, c, size, proof_only(own[..size]))
      winnings[c].add(WideSums.empty().plus(sums))
    }

    written += margin_bytes * size
  }
}

// A block's rows, and the rank of each lane's winner.
type Judged {
  words: [[Word; lanes]; block_rows] = [[0; lanes]; block_rows],
  ranks: [[i32; lanes]; block_rows] = [[0; lanes]; block_rows],
}

inline fn Judged.judge<margin_bytes>(
  edit self,
  scorers: [Scorer],
  block: [u16],
  size: BlockSize,
  shift: MarginShift,
  edit margins: [u8],
) {
  require scorers.size >= 2,
    block.size == size + lanes,
    margins.size == margin_bytes * (size + lanes)
  proved require are_distinct(scorers)
  claim every r in 0..(size + lanes - 1) / lanes {
    is_judged(@words[r], @ranks[r], scorers, block[..size], r)
  }

  claim margin_bytes == 0 or are_margins(margins, shift, scorers, block[..size])

  for r in 0..(size + lanes - 1) / lanes {
    words = words_at(block, size, r * lanes)
    edit row_margins = margins[margin_bytes * r * lanes..margin_bytes * (r + 1) * lanes]
    (@words[r], @ranks[r]) =
      (words, winning_ranks<margin_bytes>(scorers, words, shift, edit row_margins))
  }
}

inline fn winning_ranks<margin_bytes>(
  scorers: [Scorer],
  words: [Word; lanes],
  shift: MarginShift,
  edit margins: [u8],
) -> [i32; lanes] {
  require scorers.size >= 2, margins.size == margin_bytes * lanes
  proved require are_distinct(scorers)
  claim are_winning_ranks(result, scorers, words)
  claim margin_bytes == 0 or every k in 0..lanes { is_margin(margins[k], shift, scorers, words[k]) }

  features = Features.of(row_of(words))
  var best = Best.of(scorers[0].scores(features), scorers[1].scores(features))
  for c in 2..scorers.size { best.challenge(scorers[c].scores(features)) }

  proof best_decides(best, scorers, words, shift)
  if margin_bytes > 0 { write_margins(k => best.lead(k) >> shift, edit margins) }

  var ranks = [i32(0); lanes]
  for k in 0..lanes { ranks[k] = best.least[k] & 255 }
  prove every k in 0..lanes { ranks[k] == Int(best.least[k]).floor_mod(256) }
  ranks
}

inline fn Judged.sums_for(
  self,
  scorers: [Scorer],
  c: Size,
  size: BlockSize,
  block: ProofOnly<List<u16>>,
) -> Sums {
  require c < scorers.size
  proved require block.size == size
  proved require every r in 0..(size + lanes - 1) / lanes {
    is_judged(@words[r], @ranks[r], scorers, block, r)
  }

  claim every p in 0..part_count { result.part(p) == won(scorers, c, padded(block), p) }

  rank = scorers[c].base & 255
  var sums = Sums.empty()
  for r in 0..(size + lanes - 1) / lanes {
    invariant every p in 0..part_count { sums.part(p) == won_in_rows(scorers, c, block, r, p) }

    prove is_judged(@words[r], @ranks[r], scorers, block, r)
    prove every k in 0..lanes { (@ranks[r][k] == rank) == wins(scorers, c, @words[r][k]) }
    spec before = sums
    ranks = @ranks[r]
    sums = sums.plus(@words[r], k => ranks[k] == rank)
    proof row_is_added(before, sums, scorers, c, @words[r], block, r)
  }

  sums
}

// Read from the right place, this clears the lanes that are past the end of a block.
const end_mask = make_end_mask()

fn make_end_mask() -> List<Word> {
  claim result.size == block_size + lanes
  claim every at, word in result {
    word == if at < block_size { max_word } else { 0 }
  }

  List.filled_by(block_size + lanes, at => if at < block_size { max_word } else { 0 })
}

inline fn words_at(block: [u16], size: BlockSize, at: Size) -> [Word; lanes] {
  require at <= size, at + lanes <= block.size
  claim every k in 0..lanes {
    result[k] == if at + k < size { word_at(block[at + k]) } else { 0 }
  }

  claim every k in 0..lanes { is_offset(result[k]) }

  prove every i in 0..block_size + lanes {
    end_mask[i] == if i < block_size { max_word } else { 0 }
  }

  var words: [Word; lanes] = [0; lanes]
  for k in 0..lanes {
    words[k] = word_at(block[at + k]) & end_mask[block_size - size + at + k]
  }

  words
}

inline fn row_of(words: [Word; lanes]) -> Row {
  claim every k in 0..lanes { result[k] == words[k] }

  var row: Row = [0; lanes]
  for k in 0..lanes { row[k] = words[k] }
  row
}

// Each lane's two lowest scores.
type Best { least: [i32; lanes], second: [i32; lanes] }

inline fn Best.of(a: [i32; lanes], b: [i32; lanes]) -> Best {
  claim every k in 0..lanes {
    result.least[k] == min(a[k], b[k]) and result.second[k] == max(a[k], b[k])
  }

  var least = [i32(0); lanes], second = [i32(0); lanes]
  for k in 0..lanes { (least[k], second[k]) = (min(a[k], b[k]), max(a[k], b[k])) }
  Best { least, second }
}

inline fn Best.challenge(edit self, scores: [i32; lanes]) {
  claim every k in 0..lanes {
    @least[k] == min((old @least)[k], scores[k])
      and @second[k] == min((old @second)[k], max((old @least)[k], scores[k]))
  }

  for k in 0..lanes {
    @second[k] = min(@second[k], max(@least[k], scores[k]))
    @least[k] = min(@least[k], scores[k])
  }
}

// An unsigned subtraction gives the exact distance from any i32 to a larger one.
inline fn Best.lead(self, k: Lane) -> u32 {
  claim if @second[k] >= @least[k] { result == Int(@second[k]) - @least[k] }

  u32.wrap(@second[k]) -% u32.wrap(@least[k])
}

inline fn write_margins(margin: pure fn(Lane) -> u32, edit margins: [u8]) {
  require margins.size >= lanes
  claim every k in 0..lanes { margins[k] == min(margin(k), 255) }

  for k in 0..lanes { margins[k] = u8(min(margin(k), 255)) }
}
