// One thread's share of the patches, and its own sums for the latest round.

import ./grid { Patch }
import ./tally { Tally }
import ./territory { Round, Scratch, Territory }

pub type Share {
  territories: List<Territory> = [],
  pub readonly totals: List<Tally> = [],
  pub readonly measured: Size = 0,
}

// Neighbouring patches are busy in the same rounds, so they go to different shares.
pub fn deal(take patches: List<Patch>, count: Size) -> List<Share> {
  require count >= 1

  var shares = List.filled(count, Share {})
  for edit share in shares {
    share.territories.reserve_exact(patches.size.ceil_div(count))
  }

  for at, patch in take patches { shares[at % count].territories.push(Territory.new(patch)) }
  shares
}

// Brings the totals up to date with a round's centres.
pub fn Share.follow(edit self, round: Round, offsets: [u16]) {
  var scratch = Scratch.new()
  @totals = List.filled(round.centres.size, Tally.empty())
  @measured = 0
  for edit territory in @territories {
    @measured += territory.follow(round, offsets, edit scratch)
    territory.add_to(edit @totals)
  }
}
