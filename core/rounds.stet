// Runs the rounds of k-means. Each thread labels its own share of the syllables and keeps its own
// sums, which are merged when the round ends.

part proofs/rounds

import parallel
import ./bounds { drift_of }
import ./geometry { Point, Syllable }
import ./sorted/grid { Grid }
import ./unsorted/measuring { are_marked, is_marked }
import ./model { earlier_total, label_of, part_count, share_of, total }
import ./unsorted/moves { Moves }
import ./sorted/scoring
import ./search { Repertoire, Search }
import ./sorted/share { Share }
import ./tally { Tally, are_totals }
import ./sorted/territory { Round }
import ./unsorted/unsorted

// `held` says which of the first centres never move.
pub fn run(
  syllables: [Syllable],
  start: [Point],
  held: [Bool],
  max_rounds: Size,
  share_size: Size,
) -> Repertoire {
  require share_size >= 1
  proved require start.size >= 1
  claim result.is_k_means(syllables, start, held, max_rounds)

  if grid.is_worth_sorting(syllables, start.size) {
    run_sorted(syllables, start, held, max_rounds, share_size)
  } else {
    run_unsorted(syllables, start, held, max_rounds, share_size)
  }
}

fn run_sorted(
  syllables: [Syllable],
  start: [Point],
  held: [Bool],
  max_rounds: Size,
  share_size: Size,
) -> Repertoire {
  require share_size >= 1
  proved require start.size >= 1
  claim result.is_k_means(syllables, start, held, max_rounds)

  // The grid is freed before the labels are made, so the two never take memory together.
  var found =
    settle_on_grid(syllables, start, held, max_rounds, max(syllables.size.ceil_div(share_size), 1))
  var labels = blank_labels(syllables.size, share_size)
  labels.parallel_chunks(share_size, (at, edit own) => {
    invariant every i in 0..min(at, syllables.size) {
      labels[i] == label_of(syllables[i], found.centres)
    }

    scoring.label_all(syllables[at..at + own.size], found.centres, edit own)
  })

  found.labels = labels
  found
}

fn settle_on_grid(
  syllables: [Syllable],
  start: [Point],
  held: [Bool],
  max_rounds: Size,
  threads: Size,
) -> Repertoire {
  proved require start.size >= 1
  claim result.has_true_centres(syllables, start, held, max_rounds)

  Grid { offsets, patches } = take grid.sort(syllables, threads)

  // More shares than this would cost more to merge than they'd gain by evening out the work.
  enough = min(max(64, syllables.size >> 20), patches.size / share.hand_size + 1)
  var shares = share.deal(patches, min(threads, enough), start.size, offsets)
  var search = Search.new(start, held, max_rounds)
  loop {
    // Between them the shares have the whole song, and each has true totals for the last round.
    invariant are_dealt(shares, offsets, syllables)
    invariant every each in shares { each.is_up_to_date(offsets, search.before, start.size) }

    round = Round.new(search.before, search.centres)
    follow_round(edit shares, round, offsets)
    totals = merge(shares, start.size)
    proof merged_are_totals(totals, shares, offsets, syllables, search.centres)

    measured = shares.sum(each => Int(each.measured))
    if search.end_round(totals, measured, proof_only(syllables), proof_only(start)) is some(found) {
      shares.parallel_each((_, edit own) => own.clear())

      // Those that the last round skipped are about to be measured for their labels.
      return Repertoire { ..found, measured: found.measured + syllables.size - measured }
    }
  }
}

fn follow_round(edit shares: [Share], round: Round, offsets: [u16]) {
  proved require every each in shares {
    each.is_up_to_date(offsets, round.before, round.centres.size)
  }

  claim every k in 0..shares.size { has_followed((old shares)[k], shares[k], round, offsets) }

  shares.parallel_each((_, edit own) => own.follow(round, offsets))
}

fn merge(shares: [Share], clusters: Size) -> List<Tally> {
  claim result.size == clusters
  claim every label in 0..clusters {
    every p in 0..part_count {
      result[label].part(p) == shares.sum(each => part_of(each, label, p))
    }
  }

  var totals = List.filled(clusters, Tally.empty())
  for k, each in shares {
    invariant every label in 0..clusters {
      every p in 0..part_count {
        totals[label].part(p) == shares[..k].sum(done => part_of(done, label, p))
      }
    }

    for label, edit sum in totals { sum = sum.plus(each.totals()[label]) }
  }

  totals
}

const huge_page_size = 1 << 21

// The system clears memory a huge page at a time, when it's first written. Threads that reach a
// page together each clear one, so it's faster to have one thread touch each page first.
fn blank_labels(count: Size, share_size: Size) -> List<u8> {
  claim result.size == count

  var labels = List.filled(count, u8(0))
  labels.parallel_chunks(max(share_size, huge_page_size), (_, edit own) => { own[0] = 0 })
  labels
}

fn run_unsorted(
  syllables: [Syllable],
  start: [Point],
  held: [Bool],
  max_rounds: Size,
  share_size: Size,
) -> Repertoire {
  require share_size >= 1
  proved require start.size >= 1
  claim result.is_k_means(syllables, start, held, max_rounds)

  var labels = List.filled(syllables.size, u8(0)), margins = List.filled(syllables.size, u16(0))
  var totals = List.filled(start.size, Tally.empty()), search = Search.new(start, held, max_rounds)
  loop {
    invariant search.is_on_course(syllables, start, held, max_rounds), totals.size == start.size

    // The labels and margins are true for the last round's centres.
    invariant search.before.is_empty() or are_marked(syllables, search.before, labels, margins)
    invariant every c in 0..start.size {
      every p in 0..part_count {
        totals[c].part(p) == earlier_total(syllables, search.before, c, p)
      }
    }

    all_moves =
      label_shares(syllables, search.before, search.centres, share_size, edit labels, edit margins)
    spec earlier = totals
    for k, moves in all_moves {
      invariant every c in 0..start.size {
        every p in 0..part_count {
          totals[c].part(p) == earlier[c].part(p) + all_moves[..k].sum(each => each.net(c, p))
        }
      }

      moves.apply_to(edit totals)
    }

    measured = all_moves.sum(moves => Int(moves.measured))
    if search.end_round(totals, measured, proof_only(syllables), proof_only(start)) is some(found) {
      return Repertoire { ..found, labels }
    }
  }
}

// Brings each share's labels and margins up to date on a thread, and returns what moved in each.
fn label_shares(
  syllables: [Syllable],
  before: [Point],
  centres: [Point],
  share_size: Size,
  edit labels: [u8],
  edit margins: [u16],
) -> List<Moves> {
  require share_size >= 1, labels.size == syllables.size, margins.size == syllables.size
  proved require before.is_empty()
    or (before.size == centres.size and are_marked(syllables, before, labels, margins))
  claim are_marked(syllables, centres, labels, margins)
  claim every moves in result { moves.is_for(centres.size) }
  claim every c in 0..centres.size {
    every p in 0..part_count {
      result.sum(moves => moves.net(c, p))
        == total(syllables, centres, c, p) - earlier_total(syllables, before, c, p)
    }
  }

  drifts = List.filled_by(before.size, label => drift_of(label, before, centres))
  earlier = for_proofs(before)
  var all_moves = List.filled(syllables.size.ceil_div(share_size), Moves.new(0))
  parallel.each_index(all_moves.size, k => {
    spec done = min(k * share_size, syllables.size)

    invariant every at in 0..done { is_marked(syllables[at], centres, labels[at], margins[at]) }
    invariant every at in done..syllables.size {
      labels[at] == (old labels)[at] and margins[at] == (old margins)[at]
    }

    invariant every j in 0..k {
      accounts_for(all_moves[j], share_of(syllables, j, share_size), before, centres)
    }

    own = syllables.chunk_up_to(k, share_size)
    edit own_labels = labels.chunk_up_to(k, share_size)
    edit own_margins = margins.chunk_up_to(k, share_size)
    all_moves[k] = if before.is_empty() {
      unsorted.label(own, centres, edit own_labels, edit own_margins)
    } else {
      unsorted.relabel(own, earlier, centres, drifts, edit own_labels, edit own_margins)
    }
  })

  proof shares_add_up(all_moves, syllables, before, centres, share_size)
  all_moves
}

fn for_proofs(centres: [Point]) -> ProofOnly<List<Point>> { proof_only(centres) }
