part of sorted

// Between them, the shares have each syllable as often as the song does.
spec fn are_dealt(shares: [Share], offsets: [u16], syllables: [Syllable]) -> Bool {
  every each: Syllable {
    shares.sum(own => own.syllables_in(offsets).count_of(each)) == syllables.count_of(each)
  }
}

spec fn has_followed(before: Share, after: Share, round: Round, offsets: [u16]) -> Bool {
  after.is_up_to_date(offsets, round.centres, round.centres.size)
    and after.syllables_in(offsets) == before.syllables_in(offsets)
}

spec fn part_of(own: Share, label: Int, p: Int) -> Int {
  if own.totals().get(label) is some(tally) { tally.part(p) } else { 0 }
}

spec fn in_shares(shares: [Share], offsets: [u16]) -> [Syllable] {
  last = shares.last() else return []
  in_shares(shares[..shares.size - 1], offsets) + last.syllables_in(offsets)
}

proof fn in_shares_are_counted(shares: [Share], offsets: [u16], each: Syllable) {
  decreases shares.size
  claim in_shares(shares, offsets).count_of(each)
    == shares.sum(own => own.syllables_in(offsets).count_of(each))

  if shares.size > 0 {
    in_shares_are_counted(shares[..shares.size - 1], offsets, each)
  }
}

proof fn parts_add_up(shares: [Share], offsets: [u16], centres: [Point], label: Int, p: Int) {
  require 0 <= label < centres.size, 0 <= p < part_count
  require every each in shares { each.is_up_to_date(offsets, centres, centres.size) }
  decreases shares.size
  claim shares.sum(each => part_of(each, label, p))
    == total(in_shares(shares, offsets), centres, label, p)

  if shares.size > 0 {
    parts_add_up(shares[..shares.size - 1], offsets, centres, label, p)
  }
}

// The order of a sum doesn't matter, so neither does how the syllables were sorted and dealt.
proof fn merged_are_totals(
  totals: [Tally],
  shares: [Share],
  offsets: [u16],
  syllables: [Syllable],
  centres: [Point],
) {
  require are_dealt(shares, offsets, syllables), totals.size == centres.size
  require every each in shares { each.is_up_to_date(offsets, centres, centres.size) }
  require every label in 0..centres.size {
    every p in 0..part_count {
      totals[label].part(p) == shares.sum(each => part_of(each, label, p))
    }
  }

  claim are_totals(totals, syllables, centres)

  prove every each: Syllable {
    in_shares(shares, offsets).count_of(each) == syllables.count_of(each)
  } by {
    in_shares_are_counted(shares, offsets, each)
  }

  prove is_permutation(in_shares(shares, offsets), syllables)
  prove every label in 0..centres.size {
    every p in 0..part_count { totals[label].part(p) == total(syllables, centres, label, p) }
  } by {
    parts_add_up(shares, offsets, centres, label, p)
  }
}
