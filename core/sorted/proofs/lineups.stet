// The centres that contend for a cell, for proofs. These lemmas lead from what a survey, a contest
// and a syllable's own margin each say to which centre is the nearest.

import ../../bounds { Drift, beyond_doubt, distance_moved, is_drift, last_in_doubt, loosened }
import ../../geometry { Point, Syllable }
import ../../model { beats, count_part, credit, label_of, part, part_count, squared, total }
import ../../proofs/gaps { gap, gap_decides, gap_narrows, root_up }
import ../contest { are_distinct, gain, one_wins, prize, winner, wins }
import ../grid { is_corner, is_in_cell, syllable_at, syllables_at, word_at }
import ../margins { Margins, only_watched_count }
import ../scoring { Scorer, Scorers, scorers_compare_truly }
import ../survey { Survey, are_in_order }

pub spec fn is_among(label: Int, labels: [u8]) -> Bool {
  any each in labels { each == label }
}

// Each syllable of the cell is nearest to one of these centres.
pub spec fn covers(labels: [u8], corner: Syllable, centres: [Point]) -> Bool {
  opaque

  every offset: u16 {
    is_among(label_of(syllable_at(corner, offset), centres), labels)
  }
}

// The survey's anchor is among the labels, and it rules out every centre that isn't.
pub spec fn is_surveyed(survey: Survey, labels: [u8], corner: Syllable, centres: [Point]) -> Bool {
  opaque

  is_among(survey.anchor, labels)
    and survey.anchor < centres.size
    and every label in 0..centres.size {
      is_among(label, labels) or survey.rules_out(label, corner, centres)
    }
}

pub proof fn survey_covers(survey: Survey, labels: [u8], corner: Syllable, centres: [Point]) {
  require is_surveyed(survey, labels, corner, centres)
  claim covers(labels, corner, centres), labels.size >= 1
}

// A cell's margin still holds once it's loosened, unless that leaves it in doubt.
pub proof fn survey_lasts(
  survey: Survey,
  drift: Drift,
  labels: [u8],
  corner: Syllable,
  before: [Point],
  after: [Point],
) {
  spec loose = Survey { ..survey, margin: loosened(survey.margin, drift) }

  require is_surveyed(survey, labels, corner, before),
    is_drift(drift, survey.anchor, before, after),
    loose.margin > 0

  claim is_surveyed(loose, labels, corner, after)

  prove every label in 0..after.size {
    if not is_among(label, labels) {
      Survey { ..survey, margin: loosened(survey.margin, drift) }.rules_out(label, corner, after)
    }
  } by {
    ruling_lasts(survey, drift, label, corner, before, after)
  }
}

proof fn ruling_lasts(
  survey: Survey,
  drift: Drift,
  rival: Int,
  corner: Syllable,
  before: [Point],
  after: [Point],
) {
  require survey.rules_out(rival, corner, before), is_drift(drift, survey.anchor, before, after)
  require 0 <= rival < after.size, rival != survey.anchor, loosened(survey.margin, drift) > 0
  claim Survey { ..survey, margin: loosened(survey.margin, drift) }.rules_out(rival, corner, after)

  anchor = survey.anchor
  prove every syllable: Syllable {
    if is_in_cell(syllable, corner) {
      beats(syllable, after, anchor, rival)
        and gap(syllable, after[anchor], after[rival]) >= loosened(survey.margin, drift)
    }
  } by {
    gap_narrows(
      syllable,
      before[anchor],
      before[rival],
      after[anchor],
      after[rival],
      drift.own,
      drift.rival,
    )
  }
}

// A centre that doesn't contend has none of the cell's syllables.
pub proof fn others_have_none(labels: [u8], corner: Syllable, centres: [Point], offsets: [u16]) {
  require covers(labels, corner, centres)
  claim every label in 0..centres.size {
    every p in 0..part_count {
      is_among(label, labels) or total(syllables_at(corner, offsets), centres, label, p) == 0
    }
  }

  unfold covers(labels, corner, centres)
}

// One total of the syllables that are nearest to any of these centres.
pub spec fn total_among(syllables: [Syllable], centres: [Point], labels: [u8], p: Int) -> Int {
  syllables.sum(each => if is_among(label_of(each, centres), labels) { part(each, p) } else { 0 })
}

pub spec fn whole_total(syllables: [Syllable], p: Int) -> Int {
  syllables.sum(each => part(each, p))
}

pub proof fn one_more_among(syllables: [Syllable], centres: [Point], labels: [u8], c: Int) {
  require are_in_order(labels, centres.size), 0 <= c < labels.size
  decreases syllables.size
  claim every p in 0..part_count {
    total_among(syllables, centres, labels[..c + 1], p)
      == total_among(syllables, centres, labels[..c], p) + total(syllables, centres, labels[c], p)
  }

  if syllables.last() is some(last) {
    one_more_among(syllables[..syllables.size - 1], centres, labels, c)
  }
}

pub proof fn all_are_among(labels: [u8], corner: Syllable, centres: [Point], offsets: [u16]) {
  spec syllables = syllables_at(corner, offsets)

  require covers(labels, corner, centres)
  decreases offsets.size

  claim every p in 0..part_count {
    total_among(syllables, centres, labels, p) == whole_total(syllables, p)
      and total_among(syllables, centres, [], p) == 0
  }

  if offsets.last() is some(last) {
    all_are_among(labels, corner, centres, offsets[..offsets.size - 1])
  }
}

// If there's one contender, or none of them has moved, every syllable keeps its label.
pub proof fn totals_stay(
  labels: [u8],
  corner: Syllable,
  before: [Point],
  after: [Point],
  offsets: [u16],
) {
  spec syllables = syllables_at(corner, offsets)

  require covers(labels, corner, before),
    covers(labels, corner, after),
    before.size == after.size,
    after.size >= 1
  require labels.size == 1
    or every label in labels { label < after.size and before[label] == after[label] }
  decreases offsets.size

  claim every label in 0..after.size {
    every p in 0..part_count {
      total(syllables, after, label, p) == total(syllables, before, label, p)
    }
  }

  if offsets.last() is some(last) {
    totals_stay(labels, corner, before, after, offsets[..offsets.size - 1])
    syllable = syllable_at(corner, last)
    (was, now) = (label_of(syllable, before), label_of(syllable, after))
    prove was == now
  }
}

// Some contenders, their scorers for a cell, and where all the centres were at the time.
pub spec data Lineup {
  labels: List<u8> = [],
  scorers: List<Scorer> = [],
  centres: List<Point> = [],
}

pub spec fn Lineup.is_true(self, corner: Syllable) -> Bool {
  @scorers.size == @labels.size
    and is_corner(corner)
    and are_in_order(@labels, @centres.size)
    and are_distinct(@scorers)
    and every c in 0..@labels.size {
      every d in 0..@labels.size { c == d or @compares_truly(corner, c, d) }
    }
}

spec fn Lineup.compares_truly(self, corner: Syllable, c: Int, d: Int) -> Bool {
  opaque

  if not (0 <= c < @labels.size and 0 <= d < @labels.size and @scorers.size == @labels.size) {
    return false
  }

  (a, b) = (@labels[c], @labels[d])
  a < @centres.size and b < @centres.size and every offset: u16 {
    syllable = syllable_at(corner, offset)
    lead = @scorers[d].score(word_at(offset)) - @scorers[c].score(word_at(offset))
    (lead > 0) == beats(syllable, @centres, a, b)
      and lead <= 2 * (squared(syllable, @centres[b]) - squared(syllable, @centres[a])) + 255
  }
}

pub proof fn lineup_is_true(lineup: Lineup, scorers: Scorers, corner: Syllable) {
  require scorers.are_for(lineup.centres),
    is_corner(corner),
    are_in_order(lineup.labels, lineup.centres.size)
  require lineup.scorers.size == lineup.labels.size
  require every c, label in lineup.labels { scorers.gives(lineup.scorers[c], corner, label) }
  claim lineup.is_true(corner)

  prove every c in 0..lineup.labels.size {
    every d in 0..lineup.labels.size {
      if c != d {
        lineup.scorers[c].rank() != lineup.scorers[d].rank() and lineup.compares_truly(corner, c, d)
      }
    }
  } by {
    (a, b) = (lineup.labels[c], lineup.labels[d])
    scorers_compare_truly(scorers, lineup.centres, a, b)
  }
}

// The contender that wins this offset in the lineup is the nearest of these centres.
spec fn Lineup.is_right(self, corner: Syllable, centres: [Point], offset: u16) -> Bool {
  every c, label in @labels {
    wins(@scorers, c, word_at(offset)) == (label_of(syllable_at(corner, offset), centres) == label)
  }
}

proof fn winner_is_nearest(lineup: Lineup, corner: Syllable, centres: [Point], offset: u16) {
  spec best = winner(lineup.scorers, word_at(offset))

  require lineup.is_true(corner),
    covers(lineup.labels, corner, centres),
    centres.size >= 1,
    lineup.labels.size >= 1
  require every d, label in lineup.labels {
    d == best or beats(syllable_at(corner, offset), centres, lineup.labels[best], label)
  }

  claim lineup.is_right(corner, centres, offset)

  syllable = syllable_at(corner, offset)
  prove is_among(label_of(syllable, centres), lineup.labels)
}

// How much more a syllable adds to a cluster's total than the lineup gives its contender.
spec fn shortfall(
  lineup: Lineup,
  corner: Syllable,
  centres: [Point],
  c: Int,
  p: Int,
  offset: u16,
) -> Int {
  syllable = syllable_at(corner, offset)
  label = lineup.labels.get(c) else return 0
  credit(syllable, centres, label, p)
    - if wins(lineup.scorers, c, word_at(offset)) { part(syllable, p) } else { 0 }
}

proof fn shortfalls_add_up(
  lineup: Lineup,
  corner: Syllable,
  centres: [Point],
  c: Int,
  p: Int,
  offsets: [u16],
) {
  require is_corner(corner), 0 <= c < lineup.labels.size, 0 <= p < part_count
  decreases offsets.size
  claim offsets.sum(offset => shortfall(lineup, corner, centres, c, p, offset))
    == total(syllables_at(corner, offsets), centres, lineup.labels[c], p)
      - prize(corner, lineup.scorers, c, offsets, p)

  if offsets.last() is some(last) {
    earlier = offsets[..offsets.size - 1]
    shortfalls_add_up(lineup, corner, centres, c, p, earlier)
    prizes_add_up(corner, lineup.scorers, c, earlier, [last], p)
    prove earlier + [last] == offsets
    unfold gain(lineup.scorers, c, word_at(last), p)
    unfold gain(lineup.scorers, c, word_at(last), count_part)
    prove prize(corner, lineup.scorers, c, [last], p)
      == if wins(lineup.scorers, c, word_at(last)) { part(syllable_at(corner, last), p) } else { 0 }
  }
}

pub proof fn prizes_add_up(
  corner: Syllable,
  scorers: [Scorer],
  c: Int,
  a: [u16],
  b: [u16],
  p: Int,
) {
  claim prize(corner, scorers, c, a + b, p)
    == prize(corner, scorers, c, a, p) + prize(corner, scorers, c, b, p)
}

// A contest among all the contenders gives each of them its cluster's syllables.
pub proof fn prizes_are_totals(lineup: Lineup, corner: Syllable, offsets: [u16]) {
  require lineup.is_true(corner),
    covers(lineup.labels, corner, lineup.centres),
    lineup.labels.size >= 1
  claim every c, label in lineup.labels {
    every p in 0..part_count {
      prize(corner, lineup.scorers, c, offsets, p)
        == total(syllables_at(corner, offsets), lineup.centres, label, p)
    }
  }

  prove every offset: u16 { lineup.is_right(corner, lineup.centres, offset) } by {
    one_wins(lineup.scorers, word_at(offset))

    winner_is_nearest(lineup, corner, lineup.centres, offset)
  }

  prove every c, label in lineup.labels {
    every p in 0..part_count {
      prize(corner, lineup.scorers, c, offsets, p)
        == total(syllables_at(corner, offsets), lineup.centres, label, p)
    }
  } by {
    shortfalls_add_up(lineup, corner, lineup.centres, c, p, offsets)
    sum_bounds(offsets, offset => shortfall(lineup, corner, lineup.centres, c, p, offset), 0, 0)
  }
}

// No syllable's distances from two of the contenders add up to more than this.
pub spec fn Lineup.is_within_reach(self, corner: Syllable, reach: Int) -> Bool {
  opaque

  are_in_order(@labels, @centres.size) and every offset: u16 {
    every c, a in @labels {
      every d, b in @labels {
        c == d
          or root_up(squared(syllable_at(corner, offset), @centres[a]))
              + root_up(squared(syllable_at(corner, offset), @centres[b]))
            <= reach
      }
    }
  }
}

// No two of the contenders have moved further than this between them.
pub spec fn Lineup.has_moved_at_most(self, centres: [Point], moved: Int) -> Bool {
  centres.size == @centres.size and are_in_order(@labels, @centres.size) and every c, a in @labels {
    every d, b in @labels {
      c == d
        or distance_moved(@centres[a], centres[a]) + distance_moved(@centres[b], centres[b])
          <= moved
    }
  }
}

// Each syllable that isn't watched is still nearest to the contender that won it.
pub spec fn Lineup.outlasts(self, margins: Margins, corner: Syllable, centres: [Point]) -> Bool {
  opaque

  every offset: u16 {
    if margins.may_skip(offset, @scorers) { @is_right(corner, centres, offset) }
  }
}

pub proof fn wide_margins_last(
  lineup: Lineup,
  margins: Margins,
  corner: Syllable,
  centres: [Point],
  moved: Size,
) {
  require lineup.is_true(corner),
    lineup.is_within_reach(corner, margins.reach),
    lineup.has_moved_at_most(centres, moved)
  require covers(lineup.labels, corner, centres), lineup.labels.size >= 1, moved < 1 << 32
  require margins.watch_limit > last_in_doubt(moved, margins.reach, margins.shift)
  claim lineup.outlasts(margins, corner, centres)

  prove every offset: u16 {
    if margins.may_skip(offset, lineup.scorers) { lineup.is_right(corner, centres, offset) }
  } by {
    best = winner(lineup.scorers, word_at(offset))
    prove every d, label in lineup.labels {
      if d != best {
        beats(syllable_at(corner, offset), centres, lineup.labels[best], label)
      }
    } by {
      lead_lasts(lineup, margins, corner, centres, moved, offset, best, d)
    }

    winner_is_nearest(lineup, corner, centres, offset)
  }
}

proof fn lead_lasts(
  lineup: Lineup,
  margins: Margins,
  corner: Syllable,
  centres: [Point],
  moved: Size,
  offset: u16,
  c: Int,
  d: Int,
) {
  require lineup.is_true(corner),
    lineup.is_within_reach(corner, margins.reach),
    lineup.has_moved_at_most(centres, moved)
  require moved < 1 << 32, margins.watch_limit > last_in_doubt(moved, margins.reach, margins.shift)
  require margins.may_skip(offset, lineup.scorers),
    wins(lineup.scorers, c, word_at(offset)),
    0 <= d < lineup.labels.size,
    d != c
  claim beats(syllable_at(corner, offset), centres, lineup.labels[c], lineup.labels[d])

  (syllable, word) = (syllable_at(corner, offset), word_at(offset))
  (own, rival) = (lineup.centres[lineup.labels[c]], lineup.centres[lineup.labels[d]])
  (new_own, new_rival) = (centres[lineup.labels[c]], centres[lineup.labels[d]])
  (near, far) = (squared(syllable, own), squared(syllable, rival))
  lead = lineup.scorers[d].score(word) - lineup.scorers[c].score(word)
  prove margins.watch_limit <= (lead + 255) >> margins.shift

  prove lead <= 2 * (far - near) + 255 by { unfold lineup.compares_truly(corner, c, d) }

  beyond_doubt(u8(margins.watch_limit), near, far, moved, margins.reach, margins.shift)
  gap_narrows(
    syllable,
    own,
    rival,
    new_own,
    new_rival,
    distance_moved(own, new_own),
    distance_moved(rival, new_rival),
  )
  gap_decides(syllable, new_own, new_rival)
}

// So the totals differ from what the lineup gave each contender only by the watch list.
pub proof fn only_watched_change(
  lineup: Lineup,
  margins: Margins,
  corner: Syllable,
  centres: [Point],
  offsets: [u16],
) {
  spec watched = margins.watch_list()

  require is_corner(corner),
    margins.are_true(offsets, lineup.scorers),
    lineup.outlasts(margins, corner, centres)

  claim every c, label in lineup.labels {
    every p in 0..part_count {
      total(syllables_at(corner, offsets), centres, label, p)
          - prize(corner, lineup.scorers, c, offsets, p)
        == total(syllables_at(corner, watched), centres, label, p)
          - prize(corner, lineup.scorers, c, watched, p)
    }
  }

  prove every c, label in lineup.labels {
    every p in 0..part_count {
      total(syllables_at(corner, offsets), centres, label, p)
          - prize(corner, lineup.scorers, c, offsets, p)
        == total(syllables_at(corner, margins.watch_list()), centres, label, p)
          - prize(corner, lineup.scorers, c, margins.watch_list(), p)
    }
  } by {
    shortfalls_add_up(lineup, corner, centres, c, p, offsets)
    shortfalls_add_up(lineup, corner, centres, c, p, margins.watch_list())
    only_watched_count(
      margins,
      offsets,
      lineup.scorers,
      offset => shortfall(lineup, corner, centres, c, p, offset),
    )
  }
}
