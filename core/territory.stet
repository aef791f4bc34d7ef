// Follows one patch from round to round, and measures only the syllables whose bounds leave their
// label in doubt.

import masks
import cpu/filters
import ./bounds {
  Drift, distance_moved, drift_of, is_in_doubt, last_in_doubt, loosened, upper_bound,
}
import ./contest { Contest, MarginShift }
import ./geometry { Point }
import ./grid { Patch, PatchSize, Run, padding }
import ./scoring { Scorer, Scorers }
import ./survey { Surveyor, squared_reach }
import ./tally { Tally }

// What every thread needs to know about one round's centres.
pub type Round {
  pub readonly centres: List<Point>,
  drifts: List<Drift>,
  scorers: Scorers,
  surveyor: Surveyor,
}

pub fn Round.new(before: [Point], centres: [Point]) -> Round {
  Round {
    centres,
    drifts: List.filled_by(centres.size, label => drift_of(label, before, centres)),
    scorers: Scorers.of(centres),
    surveyor: Surveyor.of(centres),
  }
}

// One thread's scratch space.
pub type Scratch { contest: Contest, surveyed: List<u8> }

pub fn Scratch.new() -> Scratch { Scratch { contest: Contest.new(), surveyed: [] } }

// A centre that may have some of the patch's syllables.
type Contender {
  label: u8,
  origin: Point,   // Where it was when the whole patch was last measured.
  scorer: Scorer,  // Its scorer at that time.
  settled: Tally,  // Its syllables whose margins still hold.
  watched: Tally,  // Its syllables among the watched ones.
}

pub type Territory {
  patch: Patch,

  // The syllables share one margin against the centres that don't contend.
  anchor: u8 = 0,
  shared_margin: u16 = 0,
  contenders: List<Contender> = [],

  // If there are several contenders, each syllable has its own margin against those.
  margins: List<u8> = [],
  reach: u16 = 0,  // No syllable's distances from two origins add up to more than this.

  // A copy of the syllables whose margins are below `watch_limit`, which are measured each round.
  watched: List<u16> = [],
  watched_size: PatchSize = 0,
  watch_limit: Size = 0,
  watch_cost: Size = 0,
}

pub fn Territory.new(take patch: Patch) -> Territory { Territory { patch } }

pub inline fn Territory.add_to(self, edit totals: [Tally]) {
  for each in @contenders {
    totals[each.label] = totals[each.label].plus(each.settled).plus(each.watched)
  }
}

const look_ahead = 3
const watch_percent = 33
const stale = 3

// Brings the tallies up to date, and returns how many syllables it measured.
pub fn Territory.follow(edit self, round: Round, offsets: [u16], edit scratch: Scratch) -> Size {
  @shared_margin = loosened(@shared_margin, round.drifts[@anchor])
  is_surveyed = is_in_doubt(@shared_margin)
  if is_surveyed {
    @survey(round, edit scratch)
    has_newcomer = scratch.surveyed.any(label => @contenders.all(each => each.label != label))
    if has_newcomer or scratch.surveyed.size == 1 { return @divide(round, offsets, edit scratch) }
  }

  if @contenders.size == 1 { return 0 }
  pace = @two_largest(each => round.drifts[each.label].own)
  if pace == 0 { return 0 }

  if @watch_cost <= stale * @patch.size
      and @widen_watch(round, pace, offsets, edit scratch.contest) {
    return @measure_watched(round, edit scratch.contest)
  }

  if not is_surveyed { @survey(round, edit scratch) }
  @divide(round, offsets, edit scratch)
}

fn Territory.survey(edit self, round: Round, edit scratch: Scratch) {
  found = round.surveyor.survey(@patch.corner, edit scratch.surveyed)
  (@anchor, @shared_margin) = (found.anchor, found.margin)
}

// Divides the whole patch among the centres that were just surveyed, and renews its margins.
fn Territory.divide(edit self, round: Round, offsets: [u16], edit scratch: Scratch) -> Size {
  var whole = Tally.empty()
  for each in @contenders { whole = whole.plus(each.settled).plus(each.watched) }

  edit contest = scratch.contest
  contest.start(@patch.corner)
  @contenders.clear()
  @contenders.reserve_exact(scratch.surveyed.size)
  for label in scratch.surveyed {
    scorer = round.scorers.from_corner(@patch.corner, label)
    origin = round.centres[label]
    contest.enter(scorer)
    @contenders.push(Contender { label, origin, scorer, settled: whole, watched: Tally.empty() })
  }

  (@watched, @watched_size, @watch_limit, @watch_cost) = ([], 0, 0, 0)
  if @contenders.size == 1 {
    @margins = []
    if whole.count == 0 {
      contest.measure(offsets, @patch.runs)
      @contenders[0].settled = contest.won_by(0)
    }

    return 0
  }

  @reach = u16(@two_largest(each => upper_bound(squared_reach(@patch.corner, each.origin))))
  if @margins.is_empty() { @margins = List.filled(@patch.size + padding, 0) }
  contest.measure_margins(offsets, @patch.runs, @margin_shift(), edit @margins)
  for c, edit each in @contenders { each.settled = contest.won_by(c) }
  @patch.size
}

// This makes one unit of a syllable's margin worth two to four steps.
fn Territory.margin_shift(self) -> MarginShift { @reach.bit_width() + 2 }

// Sees that every doubtful syllable is watched. It returns false if that would be too many.
fn Territory.widen_watch(
  edit self,
  round: Round,
  pace: Size,
  offsets: [u16],
  edit contest: Contest,
) -> Bool {
  moved = @two_largest(each => distance_moved(each.origin, round.centres[each.label]))
  if last_in_doubt(moved, @reach, @margin_shift()) < @watch_limit { return true }

  last = last_in_doubt(moved + look_ahead * pace, @reach, @margin_shift())
  size = count_up_to(last, @margins[..@patch.size])
  if size * 100 > @patch.size * watch_percent { return false }

  if size > @watched_size {
    @watched.reserve_exact(size + padding - @watched.size)
    @watched.grow_to(size + padding, 0)
    pick(offsets, @patch.runs, @margins, u8(@watch_limit), last, edit @watched[@watched_size..])

    contest.start(@patch.corner)
    for each in @contenders { contest.enter(each.scorer) }
    contest.measure(@watched, [Run { start: @watched_size, size: size - @watched_size }])
    for c, edit each in @contenders { each.settled = each.settled.minus(contest.won_by(c)) }
  }

  (@watched_size, @watch_limit) = (size, Int(last) + 1)
  true
}

fn Territory.measure_watched(edit self, round: Round, edit contest: Contest) -> Size {
  if @watched_size == 0 { return 0 }

  contest.start(@patch.corner)
  for each in @contenders {
    contest.enter(round.scorers.from_corner(@patch.corner, each.label))
  }

  contest.measure(@watched, [Run { start: 0, size: @watched_size }])
  for c, edit each in @contenders { each.watched = contest.won_by(c) }
  @watch_cost += @watched_size
  @watched_size
}

// The most that a distance can add up to for two different contenders.
inline fn Territory.two_largest(self, distance: fn(Contender) -> u16) -> Size {
  var largest: u16 = 0, second: u16 = 0
  for each in @contenders {
    found = distance(each)
    (largest, second) = (max(largest, found), max(second, min(largest, found)))
  }

  Int(largest) + second
}

simd fn count_up_to(last: u8, margins: [u8]) -> Size {
  var count: Size = 0, at: Size = 0
  while at + 64 <= margins.size {
    count += masks.bitmask_x64(k => margins[at + k] <= last).count_ones()
    at += 64
  }

  count + margins[at..].count(margin => margin <= last)
}

// Copies out the offsets whose margins are from `first` to `last`.
simd fn pick(offsets: [u16], runs: [Run], margins: [u8], first: u8, last: u8, edit picked: [u16]) {
  var done: Size = 0, end = 0
  for r, run in runs {
    next = runs[min(r + 1, runs.size - 1)].start
    own = offsets[run.start..run.start + run.size + padding]
    own_margins = margins[done..done + run.size + padding]
    for at in 0..run.size by 32 {
      offsets.prefetch(
        if at + 512 < run.size { run.start + at + 512 } else { next + min(at, at + 512 - run.size) }
      )
      var row = [u16(0); 32]
      for k in 0..32 { row[k] = own[at + k] }
      wanted =
        masks.bitmask_x32(k => (own_margins[at + k] >= first) & (own_margins[at + k] <= last))
      real = (u64(1) << min(run.size - at, 32)) - 1
      end = filters.append_selected_u16(row, u64(wanted) & real, edit picked, end)
    }

    done += run.size
  }
}
