part of margins

// The offsets whose margins are in `from..to`, in order.
spec fn selected(offsets: [u16], margins: [u8], from: Int, to: Int) -> [u16] {
  last = offsets.last() else return []
  earlier = selected(offsets[..offsets.size - 1], margins, from, to)
  if margins.get(offsets.size - 1) is some(margin) and from <= margin < to {
    earlier + [last]
  } else {
    earlier
  }
}

proof fn selections_join(offsets: [u16], margins: [u8], middle: Int, to: Int) {
  require 0 <= middle <= to, offsets.size <= margins.size
  decreases offsets.size
  claim selected(offsets, margins, 0, middle).size + selected(offsets, margins, middle, to).size
    == margins[..offsets.size].count(margin => margin < to)
  claim every offset: u16 {
    selected(offsets, margins, 0, middle).count_of(offset)
        + selected(offsets, margins, middle, to).count_of(offset)
      == selected(offsets, margins, 0, to).count_of(offset)
  }

  if offsets.size > 0 {
    selections_join(offsets[..offsets.size - 1], margins, middle, to)
  }
}

proof fn mask_counts(mask: u64, margins: [u8], last: u8, at: Int, real: Int, n: Int) {
  require 0 <= n <= 64, 0 <= real, 0 <= at, at + real <= margins.size
  require every k in 0..64 { has_bit(mask, k) == (k < real and margins[at + k] <= last) }
  decreases n
  claim margins[..at + min(n, real)].count(margin => margin <= last)
    == margins[..at].count(margin => margin <= last) + count_ones(mask, n)

  if n > 0 { mask_counts(mask, margins, last, at, real, n - 1) }
}

// The first `n` lanes of the row that are in the mask.
spec fn chosen(row: [u16; margin_lanes], mask: u64, n: Int) -> [u16] {
  require 0 <= n <= margin_lanes
  claim result.size == count_ones(mask, n)

  if n == 0 {
    []
  } else {
    chosen(row, mask, n - 1) + if has_bit(mask, n - 1) { [row[n - 1]] } else { [] }
  }
}

proof fn mask_selects(
  earlier: [u16],
  row: [u16; margin_lanes],
  mask: u64,
  margins: [u8],
  from: Int,
  to: Int,
  real: Int,
  n: Int,
) {
  require 0 <= n <= margin_lanes, 0 <= real, earlier.size + real <= margins.size
  require every k in 0..margin_lanes {
    has_bit(mask, k) == (k < real and from <= margins[earlier.size + k] < to)
  }

  decreases n
  claim selected(earlier + row[..min(n, real)], margins, from, to)
    == selected(earlier, margins, from, to) + chosen(row, mask, n)

  if n > 0 {
    mask_selects(earlier, row, mask, margins, from, to, real, n - 1)
  }
}

// If something is 0 for every syllable whose margin is wide enough, the watch list has all of it.
pub proof fn only_watched_count(
  margins: Margins,
  offsets: [u16],
  scorers: [Scorer],
  f: fn(u16) -> Int,
) {
  require margins.are_true(offsets, scorers)
  require every offset: u16 { f(offset) == 0 or not margins.may_skip(offset, scorers) }
  claim offsets.sum(f) == margins.watch_list().sum(f)

  only_selected_count(margins, offsets, scorers, f)
}

proof fn only_selected_count(
  margins: Margins,
  offsets: [u16],
  scorers: [Scorer],
  f: fn(u16) -> Int,
) {
  require are_margins(margins.by_syllable, margins.shift, scorers, offsets)
  require every offset: u16 { f(offset) == 0 or not margins.may_skip(offset, scorers) }
  decreases offsets.size
  claim offsets.sum(f) == selected(offsets, margins.by_syllable, 0, margins.watch_limit).sum(f)

  if offsets.last() is some(last) {
    only_selected_count(margins, offsets[..offsets.size - 1], scorers, f)
  }
}
