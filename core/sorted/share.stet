// One thread's share of the patches, and its own sums for them.

part proofs/share

import ../geometry { Point, Syllable }
import ../model { earlier_total, part_count }
import ../tally { Tally }
import ./grid { Patch, are_in, in_patches }
import ./territory {
  Lookout, Round, Territory, Worker, have_followed, is_unchanged, noticing_is_enough,
}

pub type Share {
  territories: List<Territory> = [],
  lookouts: List<Lookout> = [],
  worker: Worker,
  patches: ProofOnly<List<Patch>> = proof_only([]),
  pub readonly measured: Size = 0,  // In the latest round.
}

// Neighbouring patches share cache lines, but are busy in the same rounds. So each share gets this
// many in its turn.
pub const hand_size = 16

pub fn deal(take patches: List<Patch>, count: Size, clusters: Size, offsets: [u16]) -> List<Share> {
  require count >= 1
  proved require are_in(patches, offsets)
  claim every share in result { share.is_up_to_date(offsets, [], clusters) }
  claim every each: Syllable {
    result.sum(share => share.syllables_in(offsets).count_of(each))
      == in_patches(old patches, offsets).count_of(each)
  }

  spec all = patches
  most = min(patches.size.ceil_div(count).round_up(hand_size), patches.size)
  var shares = List.filled_by(count, _ => Share.new(clusters, most))

  for at, patch in take patches {
    invariant shares.size == count,
      every share in shares { share.is_up_to_date(offsets, [], clusters) }
    invariant every each: Syllable {
      shares.sum(share => share.syllables_in(offsets).count_of(each))
        == in_patches(all[..at], offsets).count_of(each)
    }

    turn = at / hand_size % count
    shares[turn].receive(patch, offsets, clusters)
  }

  shares
}

fn Share.new(clusters: Size, room: Size) -> Share {
  claim result.patches.size == 0, result.territories.size == 0, result.lookouts.size == 0
  claim result.worker.totals.size == clusters
  claim every tally in result.worker.totals {
    every p in 0..part_count { tally.part(p) == 0 }
  }

  var share = Share { worker: Worker.new(clusters) }
  share.territories.reserve_exact(room)
  share.lookouts.reserve_exact(room)
  share
}

inline fn Share.receive(edit self, take patch: Patch, offsets: [u16], clusters: Size) {
  proved require @is_up_to_date(offsets, [], clusters), patch.is_in(offsets)
  claim @is_up_to_date(offsets, [], clusters),
    @syllables_in(offsets) == (old self).syllables_in(offsets) + (old patch).syllables_in(offsets)

  @patches = proof_only(@patches + [patch])
  @territories.push(Territory.new(patch))
  @lookouts.push(Lookout.new())
}

pub fn Share.totals(self) -> [Tally] { @worker.totals }

// Frees the territories, so that this can be done on the share's own thread.
pub fn Share.clear(edit self) { (@territories, @lookouts) = ([], []) }

// Brings the totals up to date with a round's centres.
pub fn Share.follow(edit self, round: Round, offsets: [u16]) {
  proved require @is_up_to_date(offsets, round.before, round.centres.size)
  claim @is_up_to_date(offsets, round.centres, round.centres.size)
  claim @syllables_in(offsets) == (old self).syllables_in(offsets)

  busy = find_busy(edit @lookouts, @territories, round, offsets)
  @measured = 0
  spec var from = 0
  for i, at in busy {
    invariant from == if i == 0 { 0 } else { busy[i - 1] + 1 }
    invariant from <= @patches.size, @patches == old @patches, @has_its_patches()
    invariant every j in 0..@patches.size {
      if j >= from and busy.has(j) {
        @territories[j].is_ready(@lookouts[j], offsets, round)
      } else {
        @territories[j].is_up_to_date(@lookouts[j], offsets, round.centres)
      }
    }

    invariant have_followed(
      old @worker.totals,
      @worker.totals,
      in_patches(@patches[..from], offsets),
      round,
    )

    if busy.get(i + 4) is some(later) { @territories.prefetch(later) }
    if busy.get(i + 1) is some(next) { @territories[next].prefetch() }
    prove every j in from..at { not busy.has(j) }
    proof idle_add_nothing(old @worker.totals, @worker.totals, @patches, offsets, round, from, at)
    spec before = @worker.totals
    @measured += @territories[at].follow(edit @lookouts[at], round, offsets, edit @worker)
    proof one_more_followed(
      old @worker.totals,
      before,
      @worker.totals,
      @patches,
      offsets,
      round,
      at,
    )
    spec from = at + 1
  }

  prove every j in from..@patches.size { not busy.has(j) }
  proof idle_add_nothing(
    old @worker.totals,
    @worker.totals,
    @patches,
    offsets,
    round,
    from,
    @patches.size,
  )
}

// Has each lookout notice the round, and returns the places of the territories that have to follow.
inline fn find_busy(
  edit lookouts: [Lookout],
  territories: [Territory],
  round: Round,
  offsets: [u16],
) -> List<Size> {
  proved require territories.size == lookouts.size
  proved require every at in 0..lookouts.size {
    territories[at].is_up_to_date(lookouts[at], offsets, round.before)
  }

  claim every j in 0..result.size {
    result[j] < lookouts.size and every i in 0..j { result[i] < result[j] }
  }

  claim every at in 0..lookouts.size {
    is_noticed(territories[at], lookouts[at], result.has(at), offsets, round)
  }

  // A branch here would be hard to predict, so every place is written, and only the busy ones kept.
  var busy = List<Size>.filled(lookouts.size, 0), count: Size = 0
  for at, edit lookout in lookouts {
    invariant every j in 0..count {
      busy[j] < at and every i in 0..j { busy[i] < busy[j] }
    }

    spec before = lookout
    is_busy = lookout.notice(round)
    proof noticing_is_enough(territories[at], before, lookout, is_busy, offsets, round)
    busy[count] = at
    count += Int(is_busy)
  }

  busy.truncate(count)
  busy
}
