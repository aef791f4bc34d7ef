part of share

pub spec fn Share.syllables_in(self, offsets: [u16]) -> [Syllable] { in_patches(@patches, offsets) }

// The share's totals are those of its syllables for these centres, or 0 before the first round.
pub spec fn Share.is_up_to_date(self, offsets: [u16], centres: [Point], clusters: Int) -> Bool {
  @has_its_patches()
    and (every at in 0..@patches.size {
      @territories[at].is_up_to_date(@lookouts[at], offsets, centres)
    })
    and @worker.totals.size == clusters
    and every label in 0..clusters {
      every p in 0..part_count {
        @worker.totals[label].part(p) == earlier_total(@syllables_in(offsets), centres, label, p)
      }
    }
}

spec fn Share.has_its_patches(self) -> Bool {
  @territories.size == @patches.size
    and @lookouts.size == @patches.size
    and every at in 0..@patches.size { @territories[at].patch == @patches[at] }
}

spec fn is_noticed(
  territory: Territory,
  lookout: Lookout,
  is_busy: Bool,
  offsets: [u16],
  round: Round,
) -> Bool {
  if is_busy { return territory.is_ready(lookout, offsets, round) }
  territory.is_up_to_date(lookout, offsets, round.centres)
    and is_unchanged(territory.patch.syllables_in(offsets), round)
}

proof fn one_more_followed(
  first: [Tally],
  second: [Tally],
  third: [Tally],
  patches: [Patch],
  offsets: [u16],
  round: Round,
  at: Int,
) {
  require 0 <= at < patches.size,
    have_followed(first, second, in_patches(patches[..at], offsets), round)
  require have_followed(second, third, patches[at].syllables_in(offsets), round)
  claim have_followed(first, third, in_patches(patches[..at + 1], offsets), round)

  prove in_patches(patches[..at + 1], offsets)
    == in_patches(patches[..at], offsets) + patches[at].syllables_in(offsets)
}

proof fn idle_add_nothing(
  before: [Tally],
  after: [Tally],
  patches: [Patch],
  offsets: [u16],
  round: Round,
  from: Int,
  to: Int,
) {
  require 0 <= from <= to <= patches.size,
    have_followed(before, after, in_patches(patches[..from], offsets), round)
  require every at in from..to { is_unchanged(patches[at].syllables_in(offsets), round) }
  decreases to
  claim have_followed(before, after, in_patches(patches[..to], offsets), round)

  if from < to {
    idle_add_nothing(before, after, patches, offsets, round, from, to - 1)
    one_more_followed(before, after, after, patches, offsets, round, to - 1)
  }
}
