// The sorted method. The song is sorted into the patches of a grid, which are dealt out to the
// threads. The rounds keep only the clusters' totals, and the labels are measured once, at the end.

part proofs/sorted

import ../geometry { Point, Syllable }
import ../model { held_of, label_of, part_count, total }
import ../request { Known }
import ../search { Clustering, Outcome, Search }
import ../tally { Tally, are_totals }
import ./grid { Grid }
import ./scoring
import ./share { Share }
import ./territory { Round }

pub fn run(
  syllables: [Syllable],
  start: [Point],
  known: [Known],
  max_rounds: Size,
  share_size: Size,
) -> Clustering {
  require share_size >= 1
  proved require start.size >= 1
  claim result.is_k_means(syllables, start, held_of(known), max_rounds)

  // The grid is freed before the labels are made, so the two never take memory together.
  outcome =
    settle_on_grid(syllables, start, known, max_rounds, max(syllables.size.ceil_div(share_size), 1))
  var labels = blank_labels(syllables.size, share_size)
  labels.parallel_chunks(share_size, (at, edit own) => {
    invariant every i in 0..min(at, syllables.size) {
      labels[i] == label_of(syllables[i], outcome.centres)
    }

    scoring.label_all(syllables[at..at + own.size], outcome.centres, edit own)
  })

  Clustering { outcome, labels }
}

fn settle_on_grid(
  syllables: [Syllable],
  start: [Point],
  known: [Known],
  max_rounds: Size,
  threads: Size,
) -> Outcome {
  proved require start.size >= 1
  claim result.has_true_centres(syllables, start, held_of(known), max_rounds)

  Grid { offsets, patches } = take grid.sort(syllables, threads)

  // More shares than this would cost more to merge than they'd gain by evening out the work.
  enough = min(max(64, syllables.size >> 20), patches.size / share.hand_size + 1)
  var shares = share.deal(patches, min(threads, enough), start.size, offsets)
  var search = Search.new(start, known, max_rounds)
  loop {
    // Between them the shares have the whole song, and each has true totals for the last round.
    invariant are_dealt(shares, offsets, syllables)
    invariant every each in shares { each.is_up_to_date(offsets, search.before, start.size) }

    round = Round.new(search.before, search.centres)
    follow_round(edit shares, round, offsets)
    totals = merge(shares, start.size)
    proof merged_are_totals(totals, shares, offsets, syllables, search.centres)

    measured = shares.sum(each => Int(each.measured))
    if search.end_round(totals, measured, proof_only(syllables), proof_only(start)) is some(found) {
      shares.parallel_each((_, edit own) => own.clear())

      // Those that the last round skipped are about to be measured for their labels.
      return Outcome { ..found, measured: found.measured + syllables.size - measured }
    }
  }
}

fn follow_round(edit shares: [Share], round: Round, offsets: [u16]) {
  proved require every each in shares {
    each.is_up_to_date(offsets, round.before, round.centres.size)
  }

  claim every k in 0..shares.size { has_followed((old shares)[k], shares[k], round, offsets) }

  shares.parallel_each((_, edit own) => own.follow(round, offsets))
}

fn merge(shares: [Share], clusters: Size) -> List<Tally> {
  claim result.size == clusters
  claim every label in 0..clusters {
    every p in 0..part_count {
      result[label].part(p) == shares.sum(each => part_of(each, label, p))
    }
  }

  var totals = List.filled(clusters, Tally.empty())
  for k, each in shares {
    invariant every label in 0..clusters {
      every p in 0..part_count {
        totals[label].part(p) == shares[..k].sum(done => part_of(done, label, p))
      }
    }

    for label, edit sum in totals { sum = sum.plus(each.totals()[label]) }
  }

  totals
}

const huge_page_size = 1 << 21

// The system clears memory a huge page at a time, when it's first written. Threads that reach a
// page together each clear one, so it's faster to have one thread touch each page first.
fn blank_labels(count: Size, share_size: Size) -> List<u8> {
  claim result.size == count

  var labels = List.filled(count, u8(0))
  labels.parallel_chunks(max(share_size, huge_page_size), (_, edit own) => { own[0] = 0 })
  labels
}
