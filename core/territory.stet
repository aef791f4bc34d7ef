// Follows one patch from round to round, and measures only the syllables whose bounds leave their
// label in doubt.

import ./bounds { Drift, distance_moved, drift_of, is_in_doubt, loosened, upper_bound }
import ./contest { Contest }
import ./geometry { Point, steps_per_unit }
import ./grid { Patch, Run }
import ./margins { Margins }
import ./scoring { Scorer, Scorers }
import ./survey { Survey, Surveyor, squared_reach }
import ./tally { Tally }

// What every thread needs to know about one round's centres.
pub type Round {
  centres: List<Point>,
  drifts: List<Drift>,
  moving: LabelBits,
  scorers: Scorers,
  surveyor: Surveyor,
}

// A set of labels. Those that are 32 apart share a bit, so it may seem to have more than it does.
type LabelBits = u32

fn bit_of(label: Size) -> LabelBits { u32(1) << (label % 32) }

// `before` is empty in the first round, which no margin lasts through.
pub fn Round.new(before: [Point], centres: [Point]) -> Round {
  var drifts = List.filled_by(before.size, label => drift_of(label, before, centres))
  drifts.grow_to(centres.size, Drift { own: 65_535, rival: 65_535 })

  var moving: LabelBits = 0
  for label, drift in drifts {
    if drift.own > 0 { moving |= bit_of(label) }
  }

  Round { centres, drifts, moving, scorers: Scorers.of(centres), surveyor: Surveyor.of(centres) }
}

// All that's needed to tell whether a round could change a territory. Most rounds leave most of
// them alone, so these are kept together, apart from the territories.
pub type Lookout {
  survey: Survey = Survey { anchor: 0, margin: 0 },
  contending: LabelBits = 0,  // This is empty if one centre has the whole patch.
}

pub fn Lookout.new() -> Lookout { Lookout {} }

// Loosens the margin that the syllables share, and returns whether the territory has to follow.
pub inline fn Lookout.notice(edit self, round: Round) -> Bool {
  @survey.margin = loosened(@survey.margin, round.drifts[@survey.anchor])
  is_in_doubt(@survey.margin) | ((@contending & round.moving) != 0)
}

// One thread's sums for each cluster, and its scratch space.
pub type Worker { pub readonly totals: List<Tally>, contest: Contest, surveyed: List<u8> }

pub fn Worker.new(clusters: Size) -> Worker {
  Worker { totals: List.filled(clusters, Tally.empty()), contest: Contest.new(), surveyed: [] }
}

// A centre that may have some of the patch's syllables.
type Contender {
  label: u8,
  origin: Point,   // Where it was when the whole patch was last measured.
  scorer: Scorer,  // Its scorer at that time.
  won: Tally,
  watched: Tally,  // The part of `won` that's on the watch list.
}

pub type Territory {
  patch: Patch,
  contenders: List<Contender> = [],
  margins: Margins,
  watch_cost: Size = 0,  // How many watched syllables were measured since the margins were renewed.
}

pub fn Territory.new(take patch: Patch) -> Territory {
  Territory { patch, margins: Margins.empty() }
}

// Asks for what `follow` reads first.
pub inline fn Territory.prefetch(self) {
  for c in 0..3 { @contenders.prefetch(c) }
  if @contenders.size == 1 { return }
  for line in 0..4 {
    if @margins.is_empty() {
      @patch.runs.prefetch(4 * line)
    } else {
      @margins.watched.prefetch(32 * line)
    }
  }
}

// Brings the patch's part of the totals up to date, and returns how many syllables it measured.
pub fn Territory.follow(
  edit self,
  edit lookout: Lookout,
  round: Round,
  offsets: [u16],
  edit worker: Worker,
) -> Size {
  needs_survey = is_in_doubt(lookout.survey.margin)
  if needs_survey {
    lookout.survey = round.surveyor.survey(@patch.corner, edit worker.surveyed)
  }

  if not needs_survey or @has_same_contest(worker.surveyed) {
    if @contenders.size == 1 or @pace(round) == 0 { return 0 }
    if @watch_doubtful(round, offsets, edit worker.contest) {
      return @measure_watched(round, edit worker)
    }
  }

  if not needs_survey {
    lookout.survey = round.surveyor.survey(@patch.corner, edit worker.surveyed)
  }

  @divide(round, offsets, edit worker)
  lookout.contending = 0
  if @contenders.size == 1 { return 0 }
  for each in @contenders { lookout.contending |= bit_of(each.label) }
  @patch.size
}

// A contender that has dropped out does no harm, but it's not worth watching a patch that's won.
fn Territory.has_same_contest(self, labels: [u8]) -> Bool {
  (labels.size > 1 or @contenders.size == 1)
    and labels.all(label => @contenders.any(each => each.label == label))
}

// The most that this round has taken from any syllable's own margin.
fn Territory.pace(self, round: Round) -> Size { @two_largest(each => round.drifts[each.label].own) }

// At a faster pace, most margins would run out before they saved anything, so they aren't written.
const max_pace = steps_per_unit

// Divides the whole patch among the centres that were just surveyed.
fn Territory.divide(edit self, round: Round, offsets: [u16], edit worker: Worker) {
  var whole = Tally.empty()
  for each in @contenders {
    whole = whole.plus(each.won)
    worker.totals[each.label] = worker.totals[each.label].minus(each.won)
  }

  edit contest = worker.contest
  contest.start(@patch.corner)
  @contenders.clear()
  @contenders.reserve_exact(worker.surveyed.size)
  for label in worker.surveyed {
    (origin, scorer) = (round.centres[label], round.scorers.from_corner(@patch.corner, label))
    contest.enter(scorer)
    @contenders.push(Contender { label, origin, scorer, won: whole, watched: Tally.empty() })
  }

  is_contested = @contenders.size > 1
  if is_contested and @pace(round) <= max_pace {
    reach = @two_largest(each => upper_bound(squared_reach(@patch.corner, each.origin)))
    @margins.renew(@patch, offsets, u16(reach), edit contest)
    @watch_cost = 0
    for c, edit each in @contenders { each.won = contest.won_by(c) }

    // The next round will need a watch list, and the patch is in the cache now.
    _ = @watch_doubtful(round, offsets, edit contest)
  } else {
    @margins = Margins.empty()
    if is_contested or whole.count == 0 {
      contest.measure(offsets, @patch.runs)
      for c, edit each in @contenders { each.won = contest.won_by(c) }
    }
  }

  for each in @contenders {
    worker.totals[each.label] = worker.totals[each.label].plus(each.won)
  }
}

// Sees that every doubtful syllable is watched, or returns false if it's better to measure them
// all.
fn Territory.watch_doubtful(
  edit self,
  round: Round,
  offsets: [u16],
  edit contest: Contest,
) -> Bool {
  // A watch list never shrinks as the centres slow down, so it's dropped once it has cost a few
  // times as much as renewing the margins would.
  if @margins.is_empty() or @watch_cost > 3 * (@patch.size + 1024) { return false }

  start = @margins.watched_size
  moved = @two_largest(each => distance_moved(each.origin, round.centres[each.label]))
  if not @margins.watch(
    @patch,
    offsets,
    moved,
    @pace(round),
    proof_only(@contenders.map(each => each.scorer)),
  ) {
    return false
  }

  // The newly watched syllables still count for whoever won them when their margins were written.
  if @margins.watched_size > start {
    contest.start(@patch.corner)
    for each in @contenders { contest.enter(each.scorer) }
    contest.measure(@margins.watched, [Run { start, size: @margins.watched_size - start }])
    for c, edit each in @contenders { each.watched = each.watched.plus(contest.won_by(c)) }
  }

  true
}

fn Territory.measure_watched(edit self, round: Round, edit worker: Worker) -> Size {
  size = @margins.watched_size
  if size == 0 { return 0 }

  edit contest = worker.contest
  contest.start(@patch.corner)
  for each in @contenders {
    contest.enter(round.scorers.from_corner(@patch.corner, each.label))
  }

  contest.measure(@margins.watched, [Run { start: 0, size }])
  for c, edit each in @contenders {
    watched = contest.won_by(c)
    worker.totals[each.label] = worker.totals[each.label].minus(each.watched).plus(watched)
    each.won = each.won.minus(each.watched).plus(watched)
    each.watched = watched
  }

  @watch_cost += size
  size
}

// The most that a distance adds up to for two different contenders.
inline fn Territory.two_largest(self, distance: fn(Contender) -> u16) -> Size {
  var largest: u16 = 0, second: u16 = 0
  for each in @contenders {
    found = distance(each)
    (largest, second) = (max(largest, found), max(second, min(largest, found)))
  }

  Int(largest) + second
}
