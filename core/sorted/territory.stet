// Follows one patch from round to round, and measures only the syllables whose bounds leave their
// label in doubt.

part proofs/territory

import ../bounds { Drift, are_drifts, distance_moved, drift_of, is_in_doubt, loosened, upper_bound }
import ../geometry { Point, Syllable, steps_per_unit }
import ../model { earlier_total, part_count, squared, total }
import ../proofs/gaps { root_is_at_most, root_up }
import ../tally { Tally }
import ./contest { Contest, prize }
import ./grid { Patch, Run, gathered, is_corner, syllable_at, syllables_at }
import ./margins { Margins }
import ./proofs/lineups {
  Lineup, all_are_among, covers, is_among, is_surveyed, lineup_is_true, one_more_among,
  only_watched_change, others_have_none, prizes_add_up, prizes_are_totals, survey_covers,
  survey_lasts, total_among, totals_stay, whole_total, wide_margins_last,
}
import ./scoring { Scorer, Scorers }
import ./survey { Survey, Surveyor, are_in_order, squared_reach }

// What every thread needs to know about one round's centres.
pub type Round {
  pub readonly before: ProofOnly<List<Point>>,
  pub readonly centres: List<Point>,
  drifts: List<Drift>,
  moving: LabelBits,
  scorers: Scorers,
  surveyor: Surveyor,
}
  claim @scorers.are_for(@centres), @surveyor.centres == @centres, @drifts.size == @centres.size
  claim @before.size == 0 or are_drifts(@drifts, @before, @centres)
  claim every label, drift in @drifts { drift.own == 0 or has_label(@moving, label) }

// A set of labels. Those that are 32 apart share a bit, so it may seem to have more than it does.
type LabelBits = u32

spec fn has_label(bits: LabelBits, label: Int) -> Bool { has_bit(bits, label.floor_mod(32)) }

fn with_label(bits: LabelBits, label: Size) -> LabelBits {
  claim every k in 0..32 { has_bit(result, k) == (has_bit(bits, k) or k == label % 32) }

  bits | (u32(1) << (label % 32))
}

// `before` is empty in the first round, which no margin lasts through.
pub fn Round.new(before: [Point], centres: [Point]) -> Round {
  claim result.before == before, result.centres == centres

  var drifts = List.filled_by(before.size, label => drift_of(label, before, centres))
  drifts.grow_to(centres.size, Drift { own: 65_535, rival: 65_535 })

  var moving: LabelBits = 0
  for label, drift in drifts {
    invariant every done in 0..label { drifts[done].own == 0 or has_label(moving, done) }

    if drift.own > 0 { moving = with_label(moving, label) }
  }

  Round {
    before: proof_only(before),
    centres,
    drifts,
    moving,
    scorers: Scorers.of(centres),
    surveyor: Surveyor.of(centres),
  }
}

// All that's needed to tell whether a round could change a territory. Most rounds leave most of
// them alone, so these are kept together, apart from the territories.
pub type Lookout {
  survey: Survey = Survey { anchor: 0, margin: 0 },
  contending: LabelBits = 0,  // This is empty if one centre has the whole patch.
}

pub fn Lookout.new() -> Lookout { Lookout {} }

// Loosens the margin that the syllables share, and returns whether the territory has to follow.
pub inline fn Lookout.notice(edit self, round: Round) -> Bool {
  claim @has_noticed(old self, round, result)

  @survey.margin = loosened(@survey.margin, round.drifts[@survey.anchor])
  is_in_doubt(@survey.margin) | ((@contending & round.moving) != 0)
}

// One thread's sums for each cluster, and its scratch space.
pub type Worker { pub readonly totals: List<Tally>, contest: Contest, surveyed: List<u8> }

pub fn Worker.new(clusters: Size) -> Worker {
  Worker { totals: List.filled(clusters, Tally.empty()), contest: Contest.new(), surveyed: [] }
}

// A centre that may have some of the patch's syllables.
type Contender {
  label: u8,
  origin: Point,   // Where it was when the whole patch was last measured.
  scorer: Scorer,  // Its scorer at that time.
  won: Tally,
  watched: Tally,  // The part of `won` that's on the watch list.
}

pub type Territory {
  pub readonly patch: Patch,
  contenders: List<Contender> = [],
  margins: Margins,
  lineup: ProofOnly<Lineup> = proof_only(Lineup {}),  // As the whole patch was last measured.
  watch_cost: Size = 0,  // How many watched syllables were measured since the margins were renewed.
}

pub fn Territory.new(take patch: Patch) -> Territory {
  claim result.patch == patch
  claim every offsets: List<u16> {
    if patch.is_in(offsets) { result.is_up_to_date(Lookout.new(), offsets, []) }
  }

  Territory { patch, margins: Margins.empty() }
}

// Asks for what `follow` reads first.
pub inline fn Territory.prefetch(self) {
  for c in 0..3 { @contenders.prefetch(c) }
  if @contenders.size == 1 { return }
  for line in 0..4 {
    if @margins.is_empty() {
      @patch.runs.prefetch(4 * line)
    } else {
      @margins.watched.prefetch(32 * line)
    }
  }
}

// Brings the patch's part of the totals up to date, and returns how many syllables it measured.
// There are three outcomes, from the cheapest to the dearest:
// - No contender has moved, or there's only one, so nothing is measured.
// - The contenders have moved a little, so only the watch list is measured.
// - The contenders have changed or moved too far, so the whole patch is divided again.
pub fn Territory.follow(
  edit self,
  edit lookout: Lookout,
  round: Round,
  offsets: [u16],
  edit worker: Worker,
) -> Size {
  proved require @is_ready(lookout, offsets, round), worker.totals.size == round.centres.size
  claim @patch == old @patch, @is_up_to_date(lookout, offsets, round.centres)
  claim have_followed(old worker.totals, worker.totals, @patch.syllables_in(offsets), round)

  // While the last survey's margin lasts, no other centre can reach the cell.
  is_survey_good = not is_in_doubt(lookout.survey.margin)
  if is_survey_good and @follow_contenders(lookout, round, offsets, edit worker) is some(measured) {
    return measured
  }

  // Dividing the patch needs a new survey. But if the last one had run out, the new one may find no
  // new rival, and then the cheap ways haven't been tried yet.
  lookout.survey = survey_cell(round, @patch.corner, edit worker.surveyed)
  if not is_survey_good and @has_same_contest(worker.surveyed) {
    proof more_may_contend(
      lookout.survey, worker.surveyed, @lineup.labels, @patch.corner, round.centres,
    )
    if @follow_contenders(lookout, round, offsets, edit worker) is some(measured) {
      return measured
    }
  }

  whole = @withdraw(round, offsets, edit worker.totals)
  @divide(round, offsets, worker.surveyed, whole, edit worker.contest)
  @deposit(round, offsets, edit worker.totals)
  lookout.contending = @contending()
  if @contenders.size == 1 { 0 } else { @patch.size }
}

// The two cheap outcomes, for when the survey has ruled out all but the patch's own contenders. It
// returns how many syllables it measured, or none if the patch has to be divided again.
inline fn Territory.follow_contenders(
  edit self,
  lookout: Lookout,
  round: Round,
  offsets: [u16],
  edit worker: Worker,
) -> Size? {
  proved require @holds(offsets, round.before), worker.totals.size == round.centres.size
  proved require is_surveyed(lookout.survey, @lineup.labels, @patch.corner, round.centres)
  claim @patch == old @patch, @lineup == old @lineup, worker.surveyed == old worker.surveyed
  claim if result is none {
    @holds(offsets, round.before) and worker.totals == old worker.totals
  } else {
    @holds(offsets, round.centres)
      and have_followed(old worker.totals, worker.totals, @patch.syllables_in(offsets), round)
  }

  proof survey_covers(lookout.survey, @lineup.labels, @patch.corner, round.centres)
  if @contenders.size == 1 or @pace(round) == 0 {
    proof nothing_changes(self, offsets, round)
    return 0
  }

  if not @watch_doubtful(round, offsets, edit worker.contest) { return none }
  @measure_watched(round, offsets, edit worker)
}

inline fn survey_cell(round: Round, corner: Syllable, edit labels: List<u8>) -> Survey {
  claim is_surveyed(result, labels, corner, round.centres), are_in_order(labels, round.centres.size)

  round.surveyor.survey(corner, edit labels)
}

fn Territory.contending(self) -> LabelBits {
  claim @contenders.size == 1 or every each in @contenders { has_label(result, each.label) }

  var bits: LabelBits = 0
  if @contenders.size == 1 { return bits }
  for each in @contenders { bits = with_label(bits, each.label) }

  bits
}

// A contender that has dropped out does no harm, but it's not worth watching a patch that's won.
fn Territory.has_same_contest(self, labels: [u8]) -> Bool {
  claim if result {
    every label in labels {
      any each in @contenders { each.label == label }
    }
  }

  (labels.size > 1 or @contenders.size == 1)
    and labels.all(label => @contenders.any(each => each.label == label))
}

// The most that this round has taken from any syllable's own margin.
fn Territory.pace(self, round: Round) -> Size {
  claim every each in @contenders {
    each.label < round.drifts.size and round.drifts[each.label].own <= result
  }

  @two_largest(each => round.drifts[each.label].own)
}

// Takes the whole patch out of the totals, and returns its tally.
fn Territory.withdraw(self, round: Round, offsets: [u16], edit totals: [Tally]) -> Tally {
  spec syllables = @patch.syllables_in(offsets)

  proved require @holds(offsets, round.before), totals.size == round.centres.size
  claim result.count == 0
    or every p in 0..part_count { result.part(p) == whole_total(syllables, p) }
  claim every label in 0..totals.size {
    every p in 0..part_count {
      totals[label].part(p)
        == (old totals)[label].part(p) - earlier_total(syllables, round.before, label, p)
    }
  }

  proof if round.before.size > 0 {
    all_are_among(@lineup.labels, @patch.corner, round.before, @patch.offsets_in(offsets))
    others_have_none(@lineup.labels, @patch.corner, round.before, @patch.offsets_in(offsets))
  }

  var whole = Tally.empty()
  for c, each in @contenders {
    invariant every p in 0..part_count {
      whole.part(p)
        == if round.before.size == 0 {
          0
        } else {
          total_among(syllables, round.before, @lineup.labels[..c], p)
        }
    }

    invariant every label in 0..totals.size {
      every p in 0..part_count {
        totals[label].part(p)
          == (old totals)[label].part(p)
            - if is_among(label, @lineup.labels[..c]) {
              total(syllables, round.before, label, p)
            } else {
              0
            }
      }
    }

    proof one_more_among(syllables, round.before, @lineup.labels, c)
    proof one_more_label(@lineup.labels, c, round.before.size)
    whole = whole.plus(each.won)
    totals[each.label] = totals[each.label].minus(each.won)
  }

  whole
}

// Adds the whole patch to the totals.
fn Territory.deposit(self, round: Round, offsets: [u16], edit totals: [Tally]) {
  spec syllables = @patch.syllables_in(offsets)

  proved require @holds(offsets, round.centres), totals.size == round.centres.size
  claim every label in 0..totals.size {
    every p in 0..part_count {
      totals[label].part(p)
        == (old totals)[label].part(p) + total(syllables, round.centres, label, p)
    }
  }

  proof others_have_none(@lineup.labels, @patch.corner, round.centres, @patch.offsets_in(offsets))
  for c, each in @contenders {
    invariant every label in 0..totals.size {
      every p in 0..part_count {
        totals[label].part(p)
          == (old totals)[label].part(p)
            + if is_among(label, @lineup.labels[..c]) {
              total(syllables, round.centres, label, p)
            } else {
              0
            }
      }
    }

    proof one_more_label(@lineup.labels, c, round.centres.size)
    totals[each.label] = totals[each.label].plus(each.won)
  }
}

// At a faster pace, most margins would run out before they saved anything, so they aren't written.
const max_pace = steps_per_unit

// Divides the whole patch among the centres that were just surveyed. `whole` is its tally, or is
// empty if it has never been added up.
fn Territory.divide(
  edit self,
  round: Round,
  offsets: [u16],
  labels: [u8],
  whole: Tally,
  edit contest: Contest,
) {
  proved require @patch.is_in(offsets), covers(labels, @patch.corner, round.centres)
  proved require are_in_order(labels, round.centres.size), labels.size >= 1
  proved require whole.count == 0 or every p in 0..part_count {
    whole.part(p) == whole_total(@patch.syllables_in(offsets), p)
  }

  claim @patch == old @patch, @lineup.labels == labels, @holds(offsets, round.centres)

  @line_up(round, labels, whole, edit contest)
  proof prizes_are_totals(@lineup, @patch.corner, @patch.offsets_in(offsets))
  is_contested = @contenders.size > 1
  if is_contested and @pace(round) <= max_pace {
    @margins.renew(@patch, offsets, @reach(), edit contest)
    @watch_cost = 0
    collect(contest, edit @contenders)

    // The next round will need a watch list, and the patch is in the cache now.
    _ = @watch_doubtful(round, offsets, edit contest)
  } else {
    @margins = Margins.empty()
    if is_contested or whole.count == 0 {
      contest.measure(offsets, @patch.runs)
      collect(contest, edit @contenders)
    } else {
      proof lone_contender_has_all(labels, @patch.corner, round.centres, @patch.offsets_in(offsets))
    }
  }
}

// Makes these centres the contenders, and enters them in the contest. Each starts with `whole`.
inline fn Territory.line_up(
  edit self,
  round: Round,
  labels: [u8],
  whole: Tally,
  edit contest: Contest,
) {
  proved require is_corner(@patch.corner), are_in_order(labels, round.centres.size)
  claim @patch == old @patch, @lineup.labels == labels, @lineup.centres == round.centres
  claim are_lined_up(@contenders, @lineup), @lineup.is_true(@patch.corner)
  claim contest.corner == @patch.corner, contest.scorers == @lineup.scorers
  claim every each in @contenders { each.won == whole and each.watched == Tally.empty() }

  contest.start(@patch.corner)
  @contenders.clear()
  @contenders.reserve_exact(labels.size)
  for c, label in labels {
    invariant contest.corner == @patch.corner, contest.scorers.size == c, @contenders.size == c

    (origin, scorer) = (round.centres[label], round.scorers.from_corner(@patch.corner, label))
    contest.enter(scorer)
    @contenders.push(Contender { label, origin, scorer, won: whole, watched: Tally.empty() })
  }

  @lineup = proof_only(Lineup { labels, scorers: contest.scorers, centres: round.centres })
  proof lineup_is_true(@lineup, round.scorers, @patch.corner)
}

// The most that a syllable's distances from two contenders add up to.
inline fn Territory.reach(self) -> u16 {
  proved require are_lined_up(@contenders, @lineup)
  claim @lineup.is_within_reach(@patch.corner, result)

  reach = @two_largest(each => upper_bound(squared_reach(@patch.corner, each.origin)))
  prove every each in @contenders {
    every offset: u16 {
      root_up(squared(syllable_at(@patch.corner, offset), each.origin))
        <= upper_bound(squared_reach(@patch.corner, each.origin))
    }
  } by {
    root_is_at_most(
      squared(syllable_at(@patch.corner, offset), each.origin),
      upper_bound(squared_reach(@patch.corner, each.origin)),
    )
  }

  u16(reach)
}

// Gives each contender what it won in the contest.
inline fn collect(contest: Contest, edit contenders: [Contender]) {
  claim every c, each in contenders {
    each == Contender { ..(old contenders)[c], won: each.won }
      and every p in 0..part_count { each.won.part(p) == contest.total(c, p) }
  }

  for c, edit each in contenders { each.won = contest.won_by(c) }
}

// Sees that every doubtful syllable is watched, or returns false if it's better to measure them
// all.
fn Territory.watch_doubtful(
  edit self,
  round: Round,
  offsets: [u16],
  edit contest: Contest,
) -> Bool {
  proved require @is_sound(offsets), @lineup.centres.size == round.centres.size
  proved require covers(@lineup.labels, @patch.corner, round.centres)
  claim @patch == old @patch, @lineup == old @lineup, @is_sound(offsets)
  claim @contenders.size == old @contenders.size,
    every c, each in @contenders { each.won == (old @contenders)[c].won }
  claim if result {
    not @margins.is_empty() and @lineup.outlasts(@margins, @patch.corner, round.centres)
  }

  // A watch list never shrinks as the centres slow down, so it's dropped once it has cost a few
  // times as much as renewing the margins would.
  if @margins.is_empty() or @watch_cost > 3 * (@patch.size + 1024) { return false }

  spec before = @margins.watch_list()
  start = @margins.watched_size
  moved = @two_largest(each => distance_moved(each.origin, round.centres[each.label]))
  if not @margins.watch(@patch, offsets, moved, @pace(round), proof_only(@lineup.scorers)) {
    return false
  }

  proof wide_margins_last(@lineup, @margins, @patch.corner, round.centres, moved)

  // The newly watched syllables still count for whoever won them when their margins were written.
  if @margins.watched_size > start {
    contest.start(@patch.corner)
    for c, each in @contenders {
      invariant contest.corner == @patch.corner, contest.scorers == @lineup.scorers[..c]

      contest.enter(each.scorer)
    }

    newly = Run { start, size: @margins.watched_size - start }
    contest.measure(@margins.watched, [newly])
    spec more = gathered(@margins.watched, [newly])
    prove @margins.watch_list() == before + more
    add_watched(contest, edit @contenders)
    prove every c in 0..@contenders.size {
      every p in 0..part_count {
        prize(@patch.corner, @lineup.scorers, c, @margins.watch_list(), p)
          == prize(@patch.corner, @lineup.scorers, c, before, p) + contest.total(c, p)
      }
    } by {
      prizes_add_up(@patch.corner, @lineup.scorers, c, before, more, p)
    }
  }

  true
}

inline fn add_watched(contest: Contest, edit contenders: [Contender]) {
  claim every c, each in contenders {
    each == Contender { ..(old contenders)[c], watched: each.watched }
      and every p in 0..part_count {
        each.watched.part(p) == (old contenders)[c].watched.part(p) + contest.total(c, p)
      }
  }

  for c, edit each in contenders { each.watched = each.watched.plus(contest.won_by(c)) }
}

fn Territory.measure_watched(edit self, round: Round, offsets: [u16], edit worker: Worker) -> Size {
  proved require round.before.size > 0,
    @holds(offsets, round.before),
    worker.totals.size == round.centres.size
  proved require covers(@lineup.labels, @patch.corner, round.centres)
  proved require not @margins.is_empty(), @lineup.outlasts(@margins, @patch.corner, round.centres)
  claim @patch == old @patch, @lineup == old @lineup, @holds(offsets, round.centres)
  claim have_followed(old worker.totals, worker.totals, @patch.syllables_in(offsets), round)

  proof watched_make_the_difference(self, offsets, round)
  size = @margins.watched_size
  if size == 0 {
    proof only_contenders_change(self, offsets, round, worker.totals, worker.totals)
    return 0
  }

  edit contest = worker.contest
  contest.start(@patch.corner)
  for c, each in @contenders {
    invariant contest.corner == @patch.corner, contest.scorers.size == c
    invariant every d in 0..c {
      round.scorers.gives(contest.scorers[d], @patch.corner, @lineup.labels[d])
    }

    contest.enter(round.scorers.from_corner(@patch.corner, each.label))
  }

  spec latest = Lineup { labels: @lineup.labels, scorers: contest.scorers, centres: round.centres }
  proof lineup_is_true(latest, round.scorers, @patch.corner)
  proof prizes_are_totals(latest, @patch.corner, @margins.watch_list())
  contest.measure(@margins.watched, [Run { start: 0, size }])
  prove gathered(@margins.watched, [Run { start: 0, size }]) == @margins.watch_list()
  replace_watched(contest, edit @contenders, edit worker.totals)
  prove are_lined_up(@contenders, @lineup)
  proof only_contenders_change(old self, offsets, round, old worker.totals, worker.totals)
  @watch_cost += size
  size
}

// Replaces each contender's part of the watch list with what it has just won.
inline fn replace_watched(contest: Contest, edit contenders: [Contender], edit totals: [Tally]) {
  proved require every d in 0..contenders.size {
    every c in 0..d { contenders[c].label != contenders[d].label }
  }

  claim every c in 0..contenders.size {
    is_replaced((old contenders)[c], contenders[c], contest, c, old totals, totals)
  }

  claim every label in 0..totals.size {
    totals[label] == (old totals)[label] or any each in old contenders { each.label == label }
  }

  for c in 0..contenders.size {
    invariant every label in 0..totals.size {
      totals[label] == (old totals)[label] or any d in 0..c { (old contenders)[d].label == label }
    }

    edit each = contenders[c]
    watched = contest.won_by(c)
    totals[each.label] = totals[each.label].minus(each.watched).plus(watched)
    each.won = each.won.minus(each.watched).plus(watched)
    each.watched = watched
  }
}

// The most that a distance adds up to for two different contenders.
inline fn Territory.two_largest(self, distance: pure fn(Contender) -> u16) -> Size {
  claim result < 1 << 17
  claim every c, each in @contenders {
    distance(each) <= result and every d, other in @contenders {
      c == d or Int(distance(each)) + distance(other) <= result
    }
  }

  var largest: u16 = 0, second: u16 = 0
  for at, each in @contenders {
    invariant every c in 0..at {
      distance(@contenders[c]) <= largest and every d in 0..at {
        c == d or min(distance(@contenders[c]), distance(@contenders[d])) <= second
      }
    }

    found = distance(each)
    (largest, second) = (max(largest, found), max(second, min(largest, found)))
  }

  Int(largest) + second
}
