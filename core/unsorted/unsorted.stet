// The unsorted method, for songs that aren't worth sorting. Each thread keeps the labels of its own
// stretch of the song up to date, and reports the syllables that changed cluster.

part proofs/unsorted

import parallel
import ../bounds { drift_of }
import ../geometry { Point, Syllable }
import ../model { earlier_total, held_of, part_count, share_of, total }
import ../request { Known }
import ../search { Clustering, Search }
import ../tally { Tally }
import ./labelling
import ./measuring { are_marked, is_marked }
import ./moves { Moves }

pub fn run(
  syllables: [Syllable],
  start: [Point],
  known: [Known],
  max_rounds: Size,
  share_size: Size,
) -> Clustering {
  require share_size >= 1
  proved require start.size >= 1
  claim result.is_k_means(syllables, start, held_of(known), max_rounds)

  var labels = List.filled(syllables.size, u8(0)), margins = List.filled(syllables.size, u16(0))
  var totals = List.filled(start.size, Tally.empty()), search = Search.new(start, known, max_rounds)
  loop {
    invariant search.is_on_course(syllables, start, held_of(known), max_rounds),
      totals.size == start.size

    // The labels and margins are true for the last round's centres.
    invariant search.before.is_empty() or are_marked(syllables, search.before, labels, margins)
    invariant every c in 0..start.size {
      every p in 0..part_count {
        totals[c].part(p) == earlier_total(syllables, search.before, c, p)
      }
    }

    all_moves =
      label_shares(syllables, search.before, search.centres, share_size, edit labels, edit margins)
    spec earlier = totals
    for k, moves in all_moves {
      invariant every c in 0..start.size {
        every p in 0..part_count {
          totals[c].part(p) == earlier[c].part(p) + all_moves[..k].sum(each => each.net(c, p))
        }
      }

      moves.apply_to(edit totals)
    }

    measured = all_moves.sum(moves => Int(moves.measured))
    if search.end_round(totals, measured, proof_only(syllables), proof_only(start)) is some(found) {
      return Clustering { outcome: found, labels }
    }
  }
}

// Brings each share's labels and margins up to date on a thread, and returns what moved in each.
fn label_shares(
  syllables: [Syllable],
  before: [Point],
  centres: [Point],
  share_size: Size,
  edit labels: [u8],
  edit margins: [u16],
) -> List<Moves> {
  require share_size >= 1, labels.size == syllables.size, margins.size == syllables.size
  proved require before.is_empty()
    or (before.size == centres.size and are_marked(syllables, before, labels, margins))
  claim are_marked(syllables, centres, labels, margins)
  claim every moves in result { moves.is_for(centres.size) }
  claim every c in 0..centres.size {
    every p in 0..part_count {
      result.sum(moves => moves.net(c, p))
        == total(syllables, centres, c, p) - earlier_total(syllables, before, c, p)
    }
  }

  drifts = List.filled_by(before.size, label => drift_of(label, before, centres))
  earlier = for_proofs(before)
  var all_moves = List.filled(syllables.size.ceil_div(share_size), Moves.new(0))
  parallel.each_index(all_moves.size, k => {
    spec done = min(k * share_size, syllables.size)

    invariant every at in 0..done { is_marked(syllables[at], centres, labels[at], margins[at]) }
    invariant every at in done..syllables.size {
      labels[at] == (old labels)[at] and margins[at] == (old margins)[at]
    }

    invariant every j in 0..k {
      accounts_for(all_moves[j], share_of(syllables, j, share_size), before, centres)
    }

    own = syllables.chunk_up_to(k, share_size)
    edit own_labels = labels.chunk_up_to(k, share_size)
    edit own_margins = margins.chunk_up_to(k, share_size)
    all_moves[k] = if before.is_empty() {
      labelling.label(own, centres, edit own_labels, edit own_margins)
    } else {
      labelling.relabel(own, earlier, centres, drifts, edit own_labels, edit own_margins)
    }
  })

  proof shares_add_up(all_moves, syllables, before, centres, share_size)
  all_moves
}

// Only the claims of `relabel` read the last round's centres, so it takes them as a ProofOnly. That
// has to be made here, since Stet refuses `proof_only` in a function whose closure has a `spec`.
fn for_proofs(centres: [Point]) -> ProofOnly<List<Point>> { proof_only(centres) }
