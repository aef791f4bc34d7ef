part of contest

spec fn are_winnings(winnings: [Winnings], scorers: [Scorer], offsets: [u16]) -> Bool {
  winnings.size == scorers.size and every c in 0..scorers.size {
    every p in 0..part_count { winnings[c].part(p) == won(scorers, c, offsets, p) }
  }
}

// Whose syllables `measure_few` adds to a contender's sums.
spec fn counted(c: Int) -> Int {
  if c == 0 { everyone } else { c }
}

spec fn zeros(count: Int) -> [u16] {
  claim result.size == max(count, 0), every offset in result { offset == 0 }

  if count <= 0 { [] } else { zeros(count - 1) + [0] }
}

// A block, filled up to a whole row with syllables at the corner.
spec fn padded(block: [u16]) -> [u16] {
  opaque

  claim result.size == (block.size + lanes - 1) / lanes * lanes
  claim every at in 0..result.size {
    result[at] == if at < block.size { block[at] } else { 0 }
  }

  block + zeros(spare_lanes(block.size))
}

spec fn in_rows(offsets: [u16], blocks: [Block]) -> [u16] {
  last = blocks.last() else return []
  in_rows(offsets, blocks[..blocks.size - 1]) + padded(piece(offsets, last.start, last.size))
}

spec fn won_in_rows(scorers: [Scorer], c: Int, block: [u16], rows: Int, p: Int) -> Int {
  won(scorers, c, padded(block)[..(rows * lanes).clamp(0, padded(block).size)], p)
}

proof fn next_block(scorers: [Scorer], offsets: [u16], blocks: [Block], b: Int, block: [u16]) {
  require 0 <= b < blocks.size, block == piece(offsets, blocks[b].start, blocks[b].size)
  claim in_blocks(offsets, blocks[..b + 1]) == in_blocks(offsets, blocks[..b]) + block
  claim every c in everyone..scorers.size {
    every p in 0..part_count {
      won(scorers, c, in_rows(offsets, blocks[..b + 1]), p)
        == won(scorers, c, in_rows(offsets, blocks[..b]), p) + won(scorers, c, padded(block), p)
    }
  }
}

spec fn is_row(words: [Word; lanes], block: [u16], r: Int) -> Bool {
  r >= 0 and r * lanes < block.size and every k in 0..lanes {
    is_offset(words[k])
      and words[k] == if r * lanes + k < block.size { word_at(block[r * lanes + k]) } else { 0 }
  }
}

spec fn adds_row(
  before: Sums,
  after: Sums,
  scorers: [Scorer],
  c: Int,
  words: [Word; lanes],
) -> Bool {
  every k in 0..lanes {
    every p in 0..part_count {
      after.lane(k, p) == before.lane(k, p) + gain(scorers, c, words[k], p)
    }
  }
}

proof fn row_is_added(
  before: Sums,
  after: Sums,
  scorers: [Scorer],
  c: Int,
  words: [Word; lanes],
  block: [u16],
  r: Int,
) {
  require adds_row(before, after, scorers, c, words), is_row(words, block, r)
  claim every p in 0..part_count {
    after.part(p) - before.part(p)
      == won_in_rows(scorers, c, block, r + 1, p) - won_in_rows(scorers, c, block, r, p)
  }

  prove every p in 0..part_count {
    after.part(p) - before.part(p)
      == won_in_rows(scorers, c, block, r + 1, p) - won_in_rows(scorers, c, block, r, p)
  } by {
    prove every k in 0..lanes { words[k] == word_at(padded(block)[r * lanes + k]) }
    lanes_are_added(before, after, scorers, c, padded(block), r * lanes, lanes, p)
  }
}

proof fn lanes_are_added(
  before: Sums,
  after: Sums,
  scorers: [Scorer],
  c: Int,
  offsets: [u16],
  at: Int,
  n: Int,
  p: Int,
) {
  require 0 <= n <= lanes, 0 <= at, at + n <= offsets.size
  require every k in 0..n {
    after.lane(k, p) == before.lane(k, p) + gain(scorers, c, word_at(offsets[at + k]), p)
  }

  decreases n
  claim range_list(0, n).sum(k => after.lane(k, p)) - range_list(0, n).sum(k => before.lane(k, p))
    == won(scorers, c, offsets[..at + n], p) - won(scorers, c, offsets[..at], p)

  if n > 0 {
    lanes_are_added(before, after, scorers, c, offsets, at, n - 1, p)
  }
}

// The contender with the lowest score.
pub spec fn winner(scorers: [Scorer], word: u32) -> Int {
  opaque

  claim scorers.size == 0 or 0 <= result < scorers.size
  claim every c in 0..scorers.size { scorers[result].score(word) <= scorers[c].score(word) }

  var best = 0
  for c in 0..scorers.size {
    invariant 0 <= best and (best == 0 or best < c)
    invariant every d in 0..c { scorers[best].score(word) <= scorers[d].score(word) }

    if scorers[c].score(word) < scorers[best].score(word) { best = c }
  }

  best
}

pub proof fn one_wins(scorers: [Scorer], word: u32) {
  require scorers.size >= 1, are_distinct(scorers)
  claim every c in 0..scorers.size { wins(scorers, c, word) == (c == winner(scorers, word)) }
}

// What the contenders from `first` on have won, if there are at most four.
spec fn won_from(scorers: [Scorer], first: Int, offsets: [u16], p: Int) -> Int {
  (if first <= 1 < scorers.size { won(scorers, 1, offsets, p) } else { 0 })
    + (if first <= 2 < scorers.size { won(scorers, 2, offsets, p) } else { 0 })
    + (if first <= 3 < scorers.size { won(scorers, 3, offsets, p) } else { 0 })
}

proof fn one_wins_each(scorers: [Scorer], offsets: [u16]) {
  require 1 <= scorers.size <= 4, are_distinct(scorers)
  decreases offsets.size
  claim every p in 0..part_count {
    won(scorers, everyone, offsets, p)
      == won(scorers, 0, offsets, p) + won_from(scorers, 1, offsets, p)
  }

  if offsets.last() is some(last) {
    one_wins_each(scorers, offsets[..offsets.size - 1])
    one_wins(scorers, word_at(last))
    prove every c in everyone..scorers.size {
      every p in 0..part_count {
        gain(scorers, c, word_at(last), p)
          == if c == everyone or c == winner(scorers, word_at(last)) {
            word_part(word_at(last), p)
          } else {
            0
          }
      }
    }
  }
}

proof fn padding_is_at_corner(scorers: [Scorer], at_corner: Int, offsets: [u16], blocks: [Block]) {
  require are_distinct(scorers), 0 <= at_corner < scorers.size, blocks_fit(offsets, blocks)
  require every scorer in scorers { scorers[at_corner].base <= scorer.base }
  claim every c in 0..scorers.size {
    every p in 0..part_count {
      won(scorers, c, in_rows(offsets, blocks), p)
        == won(scorers, c, in_blocks(offsets, blocks), p)
          + if c == at_corner and p == count_part {
            blocks.sum(block => spare_lanes(block.size))
          } else {
            0
          }
    }
  }

  prove every c in 0..scorers.size {
    every p in 0..part_count {
      won(scorers, c, in_rows(offsets, blocks), p)
        == won(scorers, c, in_blocks(offsets, blocks), p)
          + if c == at_corner and p == count_part {
            blocks.sum(block => spare_lanes(block.size))
          } else {
            0
          }
    }
  } by {
    padding_adds_up(scorers, c, offsets, blocks, p)
  }
}

proof fn padding_adds_up(scorers: [Scorer], c: Int, offsets: [u16], blocks: [Block], p: Int) {
  require blocks_fit(offsets, blocks), 0 <= gain(scorers, c, 0, p) <= 1
  decreases blocks.size
  claim won(scorers, c, in_rows(offsets, blocks), p)
    == won(scorers, c, in_blocks(offsets, blocks), p)
      + if gain(scorers, c, 0, p) == 1 { blocks.sum(block => spare_lanes(block.size)) } else { 0 }

  if blocks.last() is some(last) {
    padding_adds_up(scorers, c, offsets, blocks[..blocks.size - 1], p)
    each = gain(scorers, c, 0, p)
    sum_bounds(
      zeros(spare_lanes(last.size)),
      offset => gain(scorers, c, word_at(offset), p),
      each,
      each,
    )
    unfold padded(piece(offsets, last.start, last.size))
  }
}

proof fn shift_in_two(x: Int, shift: MarginShift) {
  require x >= 0
  claim (x / 256) >> (shift - 8) == x >> shift
}

proof fn duel_decides(
  scorers: [Scorer],
  duel: Duel,
  word: u32,
  lead: scoring.Lead,
  shift: MarginShift,
) {
  require scorers.size == 2, are_distinct(scorers), duel.is_between(scorers[0], scorers[1])
  require is_offset(word), lead == duel.lead(word)
  claim (lead < 0) == wins(scorers, 1, word)
  claim is_margin(min(u32(lead.abs()) >> (shift - 8), 255), shift, scorers, word)

  apart = (scorers[1].score(word) - scorers[0].score(word)).abs()
  shift_in_two(apart + 255, shift)
  shifts_keep_order(lead.abs(), (apart + 255) / 256, shift - 8)
}

// `least` is the lowest of the first `done` scores, and no other is below `second`.
spec fn are_lowest(least: Int, second: Int, scorers: [Scorer], done: Int, word: u32) -> Bool {
  done <= scorers.size and least <= second and any c in 0..done {
    scorers[c].score(word) == least
      and every d in 0..done { d == c or scorers[d].score(word) >= second }
  }
}

spec fn Best.is_of(self, scorers: [Scorer], done: Int, words: [Word; lanes]) -> Bool {
  opaque

  every k in 0..lanes { are_lowest(@least[k], @second[k], scorers, done, words[k]) }
}

proof fn best_of_two(best: Best, scorers: [Scorer], words: [Word; lanes]) {
  require scorers.size >= 2
  require every k in 0..lanes {
    best.least[k] == min(scorers[0].score(words[k]), scorers[1].score(words[k]))
      and best.second[k] == max(scorers[0].score(words[k]), scorers[1].score(words[k]))
  }

  claim best.is_of(scorers, 2, words)
}

proof fn best_of_one_more(
  before: Best,
  best: Best,
  scorers: [Scorer],
  c: Int,
  words: [Word; lanes],
) {
  require 0 <= c < scorers.size, before.is_of(scorers, c, words)
  require every k in 0..lanes {
    best.least[k] == min(Int(before.least[k]), scorers[c].score(words[k]))
      and best.second[k]
        == min(Int(before.second[k]), max(Int(before.least[k]), scorers[c].score(words[k])))
  }

  claim best.is_of(scorers, c + 1, words)
}

proof fn best_decides(best: Best, scorers: [Scorer], words: [Word; lanes], shift: MarginShift) {
  require are_distinct(scorers), best.is_of(scorers, scorers.size, words)
  claim every k in 0..lanes { is_decided(best.least[k], scorers, words[k]) }
  claim every k in 0..lanes {
    is_margin(min(best.lead(k) >> shift, 255), shift, scorers, words[k])
  }

  prove every k in 0..lanes {
    is_decided(best.least[k], scorers, words[k])
      and is_margin(min(best.lead(k) >> shift, 255), shift, scorers, words[k])
  } by {
    lowest_decides(
      best.least[k],
      best.second[k],
      scorers,
      words[k],
      min(best.lead(k) >> shift, 255),
      shift,
    )
  }
}

// The winner can be told by its score, or by that score's low byte.
spec fn is_decided(least: Int, scorers: [Scorer], word: u32) -> Bool {
  every c in 0..scorers.size {
    wins(scorers, c, word) == (scorers[c].score(word) == least)
      and wins(scorers, c, word) == (scorers[c].rank() == least.floor_mod(256))
  }
}

proof fn lowest_decides(
  least: Int,
  second: Int,
  scorers: [Scorer],
  word: u32,
  margin: Int,
  shift: MarginShift,
) {
  require are_distinct(scorers), are_lowest(least, second, scorers, scorers.size, word)
  require margin <= (second - least) >> shift
  claim is_decided(least, scorers, word), is_margin(margin, shift, scorers, word)
}

spec fn are_winning_ranks(ranks: [i32; lanes], scorers: [Scorer], words: [Word; lanes]) -> Bool {
  every k in 0..lanes {
    every c in 0..scorers.size {
      wins(scorers, c, words[k]) == (scorers[c].rank() == ranks[k])
    }
  }
}

spec fn is_judged(
  words: [Word; lanes],
  ranks: [i32; lanes],
  scorers: [Scorer],
  block: [u16],
  r: Int,
) -> Bool {
  opaque

  is_row(words, block, r) and are_winning_ranks(ranks, scorers, words)
}
