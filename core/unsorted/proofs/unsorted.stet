part of unsorted

spec fn accounts_for(
  moves: Moves,
  syllables: [Syllable],
  before: [Point],
  centres: [Point],
) -> Bool {
  moves.is_for(centres.size) and every c in 0..centres.size {
    every p in 0..part_count {
      moves.net(c, p) == total(syllables, centres, c, p) - earlier_total(syllables, before, c, p)
    }
  }
}

proof fn shares_add_up(
  all_moves: [Moves],
  syllables: [Syllable],
  before: [Point],
  centres: [Point],
  size: Int,
) {
  require size >= 1, before.size == 0 or before.size == centres.size
  require every k in 0..all_moves.size {
    accounts_for(all_moves[k], share_of(syllables, k, size), before, centres)
  }

  decreases all_moves.size

  spec done = syllables[..min(all_moves.size * size, syllables.size)]

  claim every c in 0..centres.size {
    every p in 0..part_count {
      all_moves.sum(moves => moves.net(c, p))
        == total(done, centres, c, p) - earlier_total(done, before, c, p)
    }
  }

  last = all_moves.size - 1
  if last >= 0 {
    shares_add_up(all_moves[..last], syllables, before, centres, size)
    (start, end) = (min(last * size, syllables.size), min(last * size + size, syllables.size))
    prove accounts_for(all_moves[last], syllables[start..end], before, centres)
  }
}
