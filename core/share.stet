// One thread's share of the patches, and its own sums for them.

import ./grid { Patch }
import ./tally { Tally }
import ./territory { Lookout, Round, Territory, Worker }

pub type Share {
  territories: List<Territory> = [],
  lookouts: List<Lookout> = [],
  worker: Worker,
  pub readonly measured: Size = 0,  // In the latest round.
}

// Neighbouring patches share cache lines, but are busy in the same rounds. So each share gets this
// many in its turn.
pub const hand_size = 16

pub fn deal(take patches: List<Patch>, count: Size, clusters: Size) -> List<Share> {
  require count >= 1

  var shares = List.filled_by(count, _ => Share { worker: Worker.new(clusters) })
  most = min(patches.size.ceil_div(count).round_up(hand_size), patches.size)
  for edit share in shares { share.territories.reserve_exact(most) }
  for at, patch in take patches {
    shares[at / hand_size % count].territories.push(Territory.new(patch))
  }

  for edit share in shares {
    share.lookouts = List.filled(share.territories.size, Lookout.new())
  }

  shares
}

pub fn Share.totals(self) -> [Tally] { @worker.totals }

// Frees the territories, so that this can be done on the share's own thread.
pub fn Share.clear(edit self) { (@territories, @lookouts) = ([], []) }

// Brings the totals up to date with a round's centres.
pub fn Share.follow(edit self, round: Round, offsets: [u16]) {
  // A branch here would be hard to predict, so every place is written, and only the busy ones kept.
  var busy = List<Size>.filled(@lookouts.size, 0), count: Size = 0
  for at, edit lookout in @lookouts {
    busy[count] = at
    count += Int(lookout.notice(round))
  }

  busy.truncate(count)
  @measured = 0
  for i, at in busy {
    if busy.get(i + 4) is some(later) { @territories.prefetch(later) }
    if busy.get(i + 1) is some(next) { @territories[next].prefetch() }
    @measured += @territories[at].follow(edit @lookouts[at], round, offsets, edit @worker)
  }
}
