// Each syllable's own margin in a contested patch. As the centres drift, the syllables whose
// margins run out are copied to a watch list, so that a round can measure them without reading the
// rest.

import masks
import cpu/filters
import ./bounds { last_in_doubt }
import ./contest { Contest, MarginShift }
import ./grid { Patch, PatchSize, Run, padding }

pub type Margins {
  by_syllable: List<u8> = [],
  reach: u16 = 0,  // No syllable's distances from two contenders added up to more than this.

  // The offsets of the syllables whose margins are below `watch_limit`, and then some padding.
  pub readonly watched: List<u16> = [],
  pub readonly watched_size: PatchSize = 0,
  watch_limit: Size = 0,
}

pub fn Margins.empty() -> Margins { Margins {} }

pub fn Margins.is_empty(self) -> Bool { @by_syllable.is_empty() }

// Has the contest measure the whole patch, and keeps the margins that it finds.
pub fn Margins.renew(edit self, patch: Patch, offsets: [u16], reach: u16, edit contest: Contest) {
  if @is_empty() { @by_syllable = List.filled(patch.size + padding, 0) }
  (@reach, @watched_size, @watch_limit) = (reach, 0, 0)
  contest.measure_margins(offsets, patch.runs, @shift(), edit @by_syllable)
}

// This makes one unit of a margin worth two to four steps.
fn Margins.shift(self) -> MarginShift { @reach.bit_width() + 2 }

// Widening the watch reads the whole patch, so it's made to last for about this many more rounds.
const rounds_ahead = 4

// Measuring this many syllables costs less than finding a patch's scattered runs.
const few = 64
const sample_size = 128

// Sees that every doubtful syllable is watched, given how far two contenders may have moved between
// them, in all and in the last round. It does nothing, and returns false, if that's too many.
pub fn Margins.watch(edit self, patch: Patch, offsets: [u16], moved: Size, pace: Size) -> Bool {
  if last_in_doubt(moved, @reach, @shift()) < @watch_limit { return true }

  ahead = moved + rounds_ahead * pace
  last = if patch.size <= few { 255 } else { last_in_doubt(ahead, @reach, @shift()) }
  if count_up_to(last, @by_syllable, min(patch.size, sample_size)) > sample_size / 2 {
    return false
  }

  size = count_up_to(last, @by_syllable, patch.size)
  if size > max(patch.size / 2, few) { return false }

  if size > @watched_size {
    @watched.reserve_exact(max(size + padding - @watched.size, 0))
    @watched.grow_to(size + padding, 0)
    pick(offsets, patch.runs, @by_syllable, u8(@watch_limit), last, edit @watched[@watched_size..])
  }

  (@watched_size, @watch_limit) = (size, Int(last) + 1)
  true
}

const lanes = 32
const read_ahead = 1024

// Counts how many of the first `size` margins are at most `last`.
simd fn count_up_to(last: u8, margins: [u8], size: PatchSize) -> Size {
  require margins.size >= size + padding

  var count: Size = 0
  for at in 0..size by lanes {
    margins.prefetch(at + read_ahead)
    count += first_lanes(masks.bitmask_x32(k => margins[at + k] <= last), size - at).count_ones()
  }

  count
}

// Copies out the offsets whose margins are from `first` to `last`.
simd fn pick(offsets: [u16], runs: [Run], margins: [u8], first: u8, last: u8, edit picked: [u16]) {
  for run in runs {
    offsets.prefetch(run.start)
    offsets.prefetch(run.start + lanes)
  }

  var done: Size = 0, end = 0
  for r, run in runs {
    next = runs[min(r + 1, runs.size - 1)].start
    own = offsets[run.start..run.start + run.size + padding]
    own_margins = margins[done..done + run.size + padding]
    for at in 0..run.size by lanes {
      offsets.prefetch(next + at + 2 * lanes)
      var row = [u16(0); lanes]
      for k in 0..lanes { row[k] = own[at + k] }
      wanted =
        masks.bitmask_x32(k => (own_margins[at + k] >= first) & (own_margins[at + k] <= last))
      end = filters.append_selected_u16(row, first_lanes(wanted, run.size - at), edit picked, end)
    }

    done += run.size
  }
}

inline fn first_lanes(mask: u32, count: Size) -> u64 {
  u64(mask) & ((u64(1) << min(count, lanes)) - 1)
}
