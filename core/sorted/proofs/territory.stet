part of territory

// The territory is right for these centres, and its lookout will notice when that may change.
pub spec fn Territory.is_up_to_date(
  self,
  lookout: Lookout,
  offsets: [u16],
  centres: [Point],
) -> Bool {
  opaque

  @holds(offsets, centres) and lookout.guards(@lineup.labels, @patch.corner, centres)
}

// The territory is right for the last round, and its lookout has noticed this one.
pub spec fn Territory.is_ready(self, lookout: Lookout, offsets: [u16], round: Round) -> Bool {
  opaque

  @holds(offsets, round.before) and lookout.guards(@lineup.labels, @patch.corner, round.centres)
}

// Each total has changed as these syllables' part in it did from the last round to this.
pub spec fn have_followed(
  before: [Tally],
  after: [Tally],
  syllables: [Syllable],
  round: Round,
) -> Bool {
  before.size == round.centres.size
    and after.size == round.centres.size
    and every label in 0..after.size {
      every p in 0..part_count {
        after[label].part(p) - before[label].part(p)
          == total(syllables, round.centres, label, p)
            - earlier_total(syllables, round.before, label, p)
      }
    }
}

spec fn Lookout.guards(self, labels: [u8], corner: Syllable, centres: [Point]) -> Bool {
  (@survey.margin == 0 or is_surveyed(@survey, labels, corner, centres))
    and (labels.size == 1 or every label in labels { has_label(@contending, label) })
}

pub spec fn Lookout.has_noticed(self, before: Lookout, round: Round, is_busy: Bool) -> Bool {
  drift = round.drifts.get(before.survey.anchor) else return false
  @survey == Survey { ..before.survey, margin: loosened(before.survey.margin, drift) }
    and @contending == before.contending
    and (is_busy or (@survey.margin > 0 and @contending & round.moving == 0))
}

// Each contender has the syllables that are nearest to it. Before the first round there are none.
spec fn Territory.holds(self, offsets: [u16], centres: [Point]) -> Bool {
  if centres.size == 0 {
    return @patch.is_in(offsets) and @contenders.size == 0 and @lineup.labels.size == 0
  }

  @is_sound(offsets)
    and @lineup.centres.size == centres.size
    and covers(@lineup.labels, @patch.corner, centres)
    and every each in @contenders {
      every p in 0..part_count {
        each.won.part(p) == total(@patch.syllables_in(offsets), centres, each.label, p)
      }
    }
}

// What stays true wherever the centres go.
spec fn Territory.is_sound(self, offsets: [u16]) -> Bool {
  @patch.is_in(offsets)
    and @contenders.size >= 1
    and are_lined_up(@contenders, @lineup)
    and @lineup.is_true(@patch.corner)
    and (@margins.is_empty() or @has_true_margins(offsets))
}

spec fn are_lined_up(contenders: [Contender], lineup: Lineup) -> Bool {
  contenders.size == lineup.labels.size
    and contenders.size == lineup.scorers.size
    and are_in_order(lineup.labels, lineup.centres.size)
    and every c in 0..contenders.size {
      contenders[c].label == lineup.labels[c]
        and contenders[c].scorer == lineup.scorers[c]
        and contenders[c].origin == lineup.centres[lineup.labels[c]]
    }
}

// Apart from the watch list, each contender still has what it won in the lineup.
spec fn Territory.has_true_margins(self, offsets: [u16]) -> Bool {
  (corner, own) = (@patch.corner, @patch.offsets_in(offsets))
  @margins.are_true(own, @lineup.scorers)
    and @lineup.is_within_reach(corner, @margins.reach)
    and every c, each in @contenders {
      every p in 0..part_count {
        (@margins.watched_size > 0 or each.watched.part(p) == 0)
          and each.won.part(p) - each.watched.part(p)
            == prize(corner, @lineup.scorers, c, own, p)
              - prize(corner, @lineup.scorers, c, @margins.watch_list(), p)
      }
    }
}

// A territory that its lookout passes over is already right for the new centres.
pub proof fn noticing_is_enough(
  territory: Territory,
  before: Lookout,
  after: Lookout,
  is_busy: Bool,
  offsets: [u16],
  round: Round,
) {
  spec syllables = territory.patch.syllables_in(offsets)

  require territory.is_up_to_date(before, offsets, round.before),
    after.has_noticed(before, round, is_busy)

  claim if is_busy {
    territory.is_ready(after, offsets, round)
  } else {
    territory.is_up_to_date(after, offsets, round.centres) and is_unchanged(syllables, round)
  }

  (labels, corner) = (territory.lineup.labels, territory.patch.corner)
  if after.survey.margin > 0 {
    survey_covers(before.survey, labels, corner, round.before)
    survey_lasts(
      before.survey,
      round.drifts[before.survey.anchor],
      labels,
      corner,
      round.before,
      round.centres,
    )
  }

  if not is_busy {
    prove every label in labels {
      if labels.size != 1 { round.drifts[label].own == 0 }
    } by {
      no_shared_bit(after.contending, round.moving, label % 32)
    }

    nothing_changes(territory, offsets, round)
  }
}

proof fn no_shared_bit(a: u32, b: u32, k: Int) {
  require a & b == 0, 0 <= k < 32
  claim not (has_bit(a, k) and has_bit(b, k))
}

pub spec fn is_unchanged(syllables: [Syllable], round: Round) -> Bool {
  every label in 0..round.centres.size {
    every p in 0..part_count {
      total(syllables, round.centres, label, p) == earlier_total(syllables, round.before, label, p)
    }
  }
}

proof fn nothing_changes(territory: Territory, offsets: [u16], round: Round) {
  spec labels = territory.lineup.labels

  require round.before.size > 0,
    territory.holds(offsets, round.before),
    covers(labels, territory.patch.corner, round.centres)
  require labels.size == 1 or every label in labels { round.drifts[label].own == 0 }

  claim territory.holds(offsets, round.centres),
    is_unchanged(territory.patch.syllables_in(offsets), round)

  totals_stay(
    territory.lineup.labels,
    territory.patch.corner,
    round.before,
    round.centres,
    territory.patch.offsets_in(offsets),
  )
}

proof fn more_may_contend(
  survey: Survey,
  labels: [u8],
  more: [u8],
  corner: Syllable,
  centres: [Point],
) {
  require is_surveyed(survey, labels, corner, centres),
    every label in labels { is_among(label, more) }
  claim is_surveyed(survey, more, corner, centres)
}

proof fn one_more_label(labels: [u8], c: Int, end: Int) {
  require are_in_order(labels, end), 0 <= c < labels.size
  claim not is_among(labels[c], labels[..c])
  claim every label in 0..end {
    is_among(label, labels[..c + 1]) == (is_among(label, labels[..c]) or label == labels[c])
  }
}

proof fn lone_contender_has_all(labels: [u8], corner: Syllable, centres: [Point], offsets: [u16]) {
  spec syllables = syllables_at(corner, offsets)

  require labels.size == 1, are_in_order(labels, centres.size), covers(labels, corner, centres)

  claim every p in 0..part_count {
    total(syllables, centres, labels[0], p) == whole_total(syllables, p)
  }

  all_are_among(labels, corner, centres, offsets)
  one_more_among(syllables_at(corner, offsets), centres, labels, 0)
}

// A contender's total changes only by what it now has of the watch list.
proof fn watched_make_the_difference(territory: Territory, offsets: [u16], round: Round) {
  spec patch = territory.patch
  spec watched = syllables_at(patch.corner, territory.margins.watch_list())

  require territory.is_sound(offsets), not territory.margins.is_empty()
  require territory.lineup.outlasts(territory.margins, patch.corner, round.centres)

  claim every each in territory.contenders {
    every p in 0..part_count {
      total(patch.syllables_in(offsets), round.centres, each.label, p)
        == each.won.part(p) - each.watched.part(p) + total(watched, round.centres, each.label, p)
    }
  }

  only_watched_change(
    territory.lineup,
    territory.margins,
    territory.patch.corner,
    round.centres,
    territory.patch.offsets_in(offsets),
  )
}

spec fn is_replaced(
  was: Contender,
  now: Contender,
  contest: Contest,
  c: Int,
  before: [Tally],
  after: [Tally],
) -> Bool {
  now.label == was.label
    and now.origin == was.origin
    and now.scorer == was.scorer
    and was.label < before.size
    and was.label < after.size
    and every p in 0..part_count {
      now.watched.part(p) == contest.total(c, p)
        and now.won.part(p) == was.won.part(p) - was.watched.part(p) + contest.total(c, p)
        and after[was.label].part(p) - before[was.label].part(p)
          == now.won.part(p) - was.won.part(p)
    }
}

proof fn only_contenders_change(
  territory: Territory,
  offsets: [u16],
  round: Round,
  before: [Tally],
  after: [Tally],
) {
  spec syllables = territory.patch.syllables_in(offsets)

  require round.before.size > 0, territory.holds(offsets, round.before)
  require covers(territory.lineup.labels, territory.patch.corner, round.centres)
  require before.size == round.centres.size, after.size == round.centres.size
  require every label in 0..after.size {
    after[label] == before[label] or is_among(label, territory.lineup.labels)
  }

  require every each in territory.contenders {
    every p in 0..part_count {
      after[each.label].part(p) - before[each.label].part(p)
        == total(syllables, round.centres, each.label, p) - each.won.part(p)
    }
  }

  claim have_followed(before, after, syllables, round)

  (labels, corner, own) =
    (territory.lineup.labels, territory.patch.corner, territory.patch.offsets_in(offsets))
  others_have_none(labels, corner, round.before, own)
  others_have_none(labels, corner, round.centres, own)
}
