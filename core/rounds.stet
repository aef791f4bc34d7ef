// Runs the rounds of k-means. Each thread labels its own share of the syllables and keeps its own
// sums, which are merged when the round ends.

import parallel
import ./bounds { Drift, drift_of }
import ./geometry { Point, Syllable }
import ./moves { Moves }
import ./share
import ./tally { Tally }

pub data Repertoire {
  labels: List<u8>,  // For each syllable, the index of its nearest centre.
  centres: List<Point>,
  sizes: List<Size>,  // For each centre, how many syllables have its label.
  rounds: Size,       // How many times the centres moved.
  is_settled: Bool,   // False if another round would move them again.
  measured: Size,     // How many times a syllable's distances were measured, and not skipped.
}

pub fn run(
  syllables: [Syllable],
  start: [Point],
  max_rounds: Size,
  share_size: Size,
) -> Repertoire {
  require share_size >= 1

  var centres = copy start, rounds: Size = 0, measured: Size = 0
  var labels = List.filled(syllables.size, u8(0))
  var uppers = List.filled(syllables.size, u16(0)), lowers = List.filled(syllables.size, u16(0))
  var totals = List.filled(centres.size, Tally.empty())
  var all_moves = List.filled(syllables.size.ceil_div(share_size), Moves.new(0))
  var drifts = List<Drift>()
  loop {
    parallel.each_index(all_moves.size, k => {
      own = syllables.chunk_up_to(k, share_size)
      edit own_labels = labels.chunk_up_to(k, share_size)
      edit own_uppers = uppers.chunk_up_to(k, share_size)
      edit own_lowers = lowers.chunk_up_to(k, share_size)
      all_moves[k] = if rounds == 0 {
        share.label(own, centres, edit own_labels, edit own_uppers, edit own_lowers)
      } else {
        share.relabel(own, centres, drifts, edit own_labels, edit own_uppers, edit own_lowers)
      }
    })

    for moves in all_moves {
      moves.apply_to(edit totals)
      measured += moves.measured
    }

    // A cluster with no syllables keeps its centre.
    means = List.filled_by(centres.size, label => totals[label].mean() else centres[label])
    is_settled = means == centres
    if is_settled or rounds == max_rounds {
      sizes: List<Size> = totals.map(total => total.count)
      return Repertoire { labels, centres, sizes, rounds, is_settled, measured }
    }

    drifts = List.filled_by(centres.size, label => drift_of(label, centres, means))
    centres = means
    rounds += 1
  }
}
