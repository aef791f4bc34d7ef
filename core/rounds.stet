// Runs the rounds of k-means. Each thread labels its own share of the syllables and keeps its own
// sums, which are merged when the round ends.

import parallel
import ./bounds { drift_of }
import ./geometry { Point, Syllable }
import ./grid { Grid }
import ./moves { Moves }
import ./scoring
import ./share
import ./tally { Tally }
import ./territory { Round }
import ./unsorted

pub data Repertoire {
  labels: List<u8>,  // For each syllable, the index of its nearest centre.
  centres: List<Point>,
  sizes: List<Size>,  // For each centre, how many syllables have its label.
  rounds: Size,       // How many times the centres moved.
  is_settled: Bool,   // False if another round would move them again.
  measured: Size,     // How many times a syllable's distances were measured, and not skipped.
}

pub fn run(
  syllables: [Syllable],
  start: [Point],
  max_rounds: Size,
  share_size: Size,
) -> Repertoire {
  require share_size >= 1

  if grid.is_worth_sorting(syllables, start.size) {
    run_sorted(syllables, start, max_rounds, share_size)
  } else {
    run_unsorted(syllables, start, max_rounds, share_size)
  }
}

// Moves the centres until they settle or reach the cap, and returns all but the labels. `add_up` is
// given the last round's centres, if any, and this round's. It returns each cluster's totals, and
// how many syllables it measured.
fn settle(
  start: [Point],
  max_rounds: Size,
  add_up: fn([Point], [Point]) -> (List<Tally>, Size),
) -> Repertoire {
  var before = List<Point>(), centres = copy start, rounds: Size = 0, measured: Size = 0
  loop {
    (totals, newly_measured) = add_up(before, centres)
    measured += newly_measured

    // A cluster with no syllables keeps its centre.
    means = List.filled_by(centres.size, label => totals[label].mean() else centres[label])
    is_settled = means == centres
    if is_settled or rounds == max_rounds {
      sizes: List<Size> = totals.map(total => total.count)
      return Repertoire { labels: [], centres, sizes, rounds, is_settled, measured }
    }

    before = replace(edit centres, means)
    rounds += 1
  }
}

fn run_sorted(
  syllables: [Syllable],
  start: [Point],
  max_rounds: Size,
  share_size: Size,
) -> Repertoire {
  require share_size >= 1

  // The grid is freed before the labels are made, so the two never take memory together.
  var found =
    settle_on_grid(syllables, start, max_rounds, max(syllables.size.ceil_div(share_size), 1))
  var labels = blank_labels(syllables.size, share_size)
  labels.parallel_chunks(share_size, (at, edit own) => {
    scoring.label_all(syllables[at..at + own.size], found.centres, edit own)
  })

  found.labels = labels
  found
}

fn settle_on_grid(
  syllables: [Syllable],
  start: [Point],
  max_rounds: Size,
  threads: Size,
) -> Repertoire {
  Grid { offsets, patches } = take grid.sort(syllables, threads)

  // More shares than this would cost more to merge than they'd gain by evening out the work.
  enough = min(max(64, syllables.size >> 20), patches.size / share.hand_size + 1)
  var shares = share.deal(patches, min(threads, enough), start.size), measured: Size = 0
  var found = settle(start, max_rounds, (before, centres) => {
    round = Round.new(before, centres)
    shares.parallel_each((_, edit own) => own.follow(round, offsets))

    var totals = List.filled(centres.size, Tally.empty())
    for each in shares {
      for label, edit total in totals { total = total.plus(each.totals()[label]) }
    }

    measured = shares.sum(each => Int(each.measured))
    (totals, measured)
  })

  shares.parallel_each((_, edit own) => own.clear())

  // Those that the last round skipped are about to be measured for their labels.
  found.measured += syllables.size - measured
  found
}

const huge_page_size = 1 << 21

// The system clears memory a huge page at a time, when it's first written. Threads that reach a
// page together each clear one, so it's faster to have one thread touch each page first.
fn blank_labels(count: Size, share_size: Size) -> List<u8> {
  var labels = List.filled(count, u8(0))
  labels.parallel_chunks(max(share_size, huge_page_size), (_, edit own) => { own[0] = 0 })
  labels
}

fn run_unsorted(
  syllables: [Syllable],
  start: [Point],
  max_rounds: Size,
  share_size: Size,
) -> Repertoire {
  require share_size >= 1

  var labels = List.filled(syllables.size, u8(0)), margins = List.filled(syllables.size, u16(0))
  var totals = List.filled(start.size, Tally.empty())
  var all_moves = List.filled(syllables.size.ceil_div(share_size), Moves.new(0))
  var found = settle(start, max_rounds, (before, centres) => {
    drifts = List.filled_by(before.size, label => drift_of(label, before, centres))
    parallel.each_index(all_moves.size, k => {
      own = syllables.chunk_up_to(k, share_size)
      edit own_labels = labels.chunk_up_to(k, share_size)
      edit own_margins = margins.chunk_up_to(k, share_size)
      all_moves[k] = if before.is_empty() {
        unsorted.label(own, centres, edit own_labels, edit own_margins)
      } else {
        unsorted.relabel(
          own,
          for_proofs(before),
          centres,
          drifts,
          edit own_labels,
          edit own_margins,
        )
      }
    })

    for moves in all_moves { moves.apply_to(edit totals) }
    (totals, all_moves.sum(moves => Int(moves.measured)))
  })

  found.labels = labels
  found
}

fn for_proofs(centres: [Point]) -> ProofOnly<List<Point>> { proof_only(centres) }
