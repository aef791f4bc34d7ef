// Runs the rounds of k-means. Each thread labels its own share of the syllables and keeps its own
// sums, which are merged when the round ends.

import ./geometry { Point, Syllable }
import ./grid { Grid }
import ./scoring
import ./share
import ./tally { Tally }
import ./territory { Round }

pub data Repertoire {
  labels: List<u8>,  // For each syllable, the index of its nearest centre.
  centres: List<Point>,
  sizes: List<Size>,  // For each centre, how many syllables have its label.
  rounds: Size,       // How many times the centres moved.
  is_settled: Bool,   // False if another round would move them again.
  measured: Size,     // How many times a syllable's distances were measured, and not skipped.
}

pub fn run(
  syllables: [Syllable],
  start: [Point],
  max_rounds: Size,
  share_size: Size,
) -> Repertoire {
  require share_size >= 1

  // The grid is freed before the labels are made, so the two never take memory together.
  var found = settle(syllables, start, max_rounds, max(syllables.size.ceil_div(share_size), 1))
  var labels = blank_labels(syllables.size, share_size)
  labels.parallel_chunks(share_size, (at, edit own) => {
    scoring.label_all(syllables[at..at + own.size], found.centres, edit own)
  })

  found.labels = labels
  found.measured += syllables.size
  found
}

const huge_page_size = 1 << 21

// The system clears memory a huge page at a time, when it's first written. Threads that reach a
// page together each clear one, so it's faster to have one thread touch each page first.
fn blank_labels(count: Size, share_size: Size) -> List<u8> {
  var labels = List.filled(count, u8(0))
  labels.parallel_chunks(max(share_size, huge_page_size), (_, edit own) => { own[0] = 0 })
  labels
}

// Returns everything but the labels, and the last round's part of `measured`.
fn settle(syllables: [Syllable], start: [Point], max_rounds: Size, threads: Size) -> Repertoire {
  Grid { offsets, patches } = take grid.sort(syllables, threads)

  // More shares than this would cost more to merge than they'd gain by evening out the work.
  enough = min(max(64, syllables.size >> 20), patches.size / share.hand_size + 1)
  var shares = share.deal(patches, min(threads, enough), start.size)
  var round = Round.first(start), rounds: Size = 0, measured: Size = 0
  loop {
    shares.parallel_each((_, edit own) => own.follow(round, offsets))

    var totals = List.filled(start.size, Tally.empty())
    for each in shares {
      for label, edit total in totals { total = total.plus(each.totals()[label]) }
    }

    // A cluster with no syllables keeps its centre.
    centres = round.centres
    means = List.filled_by(centres.size, label => totals[label].mean() else centres[label])
    is_settled = means == centres
    if is_settled or rounds == max_rounds {
      shares.parallel_each((_, edit own) => own.clear())
      sizes: List<Size> = totals.map(total => total.count)
      return Repertoire { labels: [], centres, sizes, rounds, is_settled, measured }
    }

    measured += shares.sum(each => Int(each.measured))
    round = round.next(means)
    rounds += 1
  }
}
