// Each syllable's own margin in a contested patch. As the centres drift, the syllables whose
// margins run out are copied to a watch list, so that a round can measure them without reading the
// rest.

part proofs/margins

import masks
import cpu/filters
import ../bounds { last_in_doubt }
import ./contest { Contest, MarginShift, are_distinct, are_margins, is_margin }
import ./grid { Patch, PatchSize, Run, gathered, padding, piece, runs_fit, word_at }
import ./scoring { Scorer }

pub type Margins {
  by_syllable: List<u8> = [],
  pub readonly shift: MarginShift = 8,

  // No syllable's distances from two contenders added up to more than this.
  pub readonly reach: u16 = 0,

  // The offsets of the syllables whose margins are below `watch_limit`, and then some padding.
  pub readonly watched: List<u16> = [],
  pub readonly watched_size: PatchSize = 0,
  pub readonly watch_limit: Size = 0,
}

pub spec fn Margins.watch_list(self) -> [u16] { piece(@watched, 0, @watched_size) }

// These scorers wrote the margins of these offsets, and those below the limit are watched, once
// each.
pub spec fn Margins.are_true(self, offsets: [u16], scorers: [Scorer]) -> Bool {
  opaque

  are_margins(@by_syllable, @shift, scorers, offsets)
    and @watched_size <= @watched.size
    and is_permutation(@watch_list(), selected(offsets, @by_syllable, 0, @watch_limit))
}

pub spec fn Margins.may_skip(self, offset: u16, scorers: [Scorer]) -> Bool {
  @watch_limit <= 255 and is_margin(@watch_limit, @shift, scorers, word_at(offset))
}

pub fn Margins.empty() -> Margins { Margins {} }

pub fn Margins.is_empty(self) -> Bool { @by_syllable.is_empty() }

// Has the contest measure the whole patch, and keeps the margins that it finds.
pub fn Margins.renew(edit self, patch: Patch, offsets: [u16], reach: u16, edit contest: Contest) {
  proved require patch.is_in(offsets), are_distinct(contest.scorers)
  claim contest.corner == old contest.corner, contest.scorers == old contest.scorers
  claim contest.has_measured(patch.offsets_in(offsets))
  claim @are_true(patch.offsets_in(offsets), contest.scorers), @reach == reach, @watched_size == 0

  if @is_empty() { @by_syllable = List.filled(patch.size + padding, 0) }
  (@reach, @watched_size, @watch_limit) = (reach, 0, 0)

  // This makes one unit of a margin worth two to four steps.
  @shift = reach.bit_width() + 2
  contest.measure_margins(offsets, patch.runs, @shift, edit @by_syllable)
}

// Widening the watch reads the whole patch, so it's made to last for about this many more rounds.
const rounds_ahead = 4

// Measuring this many syllables costs less than finding all of a patch's runs.
const few = 64
const sample_size = 128

// Sees that every doubtful syllable is watched, given how far two contenders may have moved between
// them, in all and in the last round. It does nothing, and returns false, if that's too many.
pub fn Margins.watch(
  edit self,
  patch: Patch,
  offsets: [u16],
  moved: Size,
  pace: Size,
  scorers: ProofOnly<List<Scorer>>,
) -> Bool {
  proved require patch.is_in(offsets), @are_true(patch.offsets_in(offsets), scorers)
  claim @are_true(patch.offsets_in(offsets), scorers), @reach == old @reach, @shift == old @shift
  claim old @watched_size <= @watched_size <= @watched.size
  claim @watch_list()[..old @watched_size] == (old self).watch_list()
  claim if result {
    @watch_limit > last_in_doubt(moved, @reach, @shift)
  } else {
    identical(self, old self)
  }

  spec own = patch.offsets_in(offsets)
  proof unfold @are_true(own, scorers)
  if last_in_doubt(moved, @reach, @shift) < @watch_limit { return true }

  ahead = moved + rounds_ahead * pace
  last = if patch.size <= few { 255 } else { last_in_doubt(ahead, @reach, @shift) }
  if count_up_to(last, @by_syllable, min(patch.size, sample_size)) > sample_size / 2 {
    return false
  }

  size = count_up_to(last, @by_syllable, patch.size)
  if size > max(patch.size / 2, few) { return false }

  spec before = @watch_list()
  spec more = selected(own, @by_syllable, @watch_limit, last + 1)
  proof selections_join(own, @by_syllable, @watch_limit, last + 1)
  proof permutation_size(before, selected(own, @by_syllable, 0, @watch_limit))
  if size > @watched_size {
    @watched.reserve_exact(max(size + padding - @watched.size, 0))
    @watched.grow_to(size + padding, 0)
    pick(offsets, patch.runs, @by_syllable, u8(@watch_limit), last, edit @watched[@watched_size..])
  }

  prove @watched[..size] == before + more
  (@watched_size, @watch_limit) = (size, Int(last) + 1)
  true
}

// A vector has room for this many offsets, so their margins are read this many at a time.
const margin_lanes = 32
const read_ahead = 1024

// Counts how many of the first `size` margins are at most `last`.
simd fn count_up_to(last: u8, margins: [u8], size: PatchSize) -> Size {
  require margins.size >= size + padding
  claim result == margins[..size].count(margin => margin <= last)

  var count: Size = 0, at: Size = 0
  while at < size {
    invariant count == margins[..min(at, size)].count(margin => margin <= last)

    margins.prefetch(at + read_ahead)
    mask = first_lanes(masks.bitmask_x32(k => margins[at + k] <= last), size - at)
    proof mask_counts(mask, margins, last, at, min(size - at, margin_lanes), 64)
    count += mask.count_ones()
    at += margin_lanes
  }

  count
}

// Copies out the offsets whose margins are from `first` to `last`.
simd fn pick(offsets: [u16], runs: [Run], margins: [u8], first: u8, last: u8, edit picked: [u16]) {
  proved require runs_fit(offsets, runs)
  claim selected(gathered(offsets, runs), margins, first, last + 1).is_prefix_of(picked)

  for run in runs {
    offsets.prefetch(run.start)
    offsets.prefetch(run.start + margin_lanes)
  }

  var done: Size = 0, end = 0
  for r, run in runs {
    invariant done == gathered(offsets, runs[..r]).size, 0 <= end <= picked.size
    invariant picked[..end] == selected(gathered(offsets, runs[..r]), margins, first, last + 1)

    spec earlier = gathered(offsets, runs[..r])
    next = runs[min(r + 1, runs.size - 1)].start
    own = offsets[run.start..run.start + run.size + padding]
    own_margins = margins[done..done + run.size + padding]
    var at: Size = 0
    while at < run.size {
      invariant picked[..end]
        == selected(earlier + own[..min(at, run.size)], margins, first, last + 1)

      offsets.prefetch(next + at + 2 * margin_lanes)
      var row = [u16(0); margin_lanes]
      for k in 0..margin_lanes { row[k] = own[at + k] }
      in_range =
        masks.bitmask_x32(k => (own_margins[at + k] >= first) & (own_margins[at + k] <= last))
      wanted = first_lanes(in_range, run.size - at)
      spec real = min(run.size - at, margin_lanes)
      proof mask_selects(
        earlier + own[..at],
        row,
        wanted,
        margins,
        first,
        last + 1,
        real,
        margin_lanes,
      )
      end = append(row, wanted, edit picked, end)
      at += margin_lanes
    }

    done += run.size
  }
}

inline fn append(row: [u16; margin_lanes], mask: u64, edit picked: [u16], end: Int) -> Int {
  proved require mask < 1 << margin_lanes, 0 <= end <= picked.size
  claim end <= result <= picked.size,
    picked[..result] == (old picked)[..end] + chosen(row, mask, margin_lanes)

  filters.append_selected_u16(row, mask, edit picked, end)
}

inline fn first_lanes(mask: u32, count: Size) -> u64 {
  claim result < 1 << margin_lanes
  claim every k in 0..64 { has_bit(result, k) == (k < count and has_bit(mask, k)) }

  u64(mask) & ((u64(1) << min(count, margin_lanes)) - 1)
}
