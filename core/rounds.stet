// Runs the rounds of k-means. Each thread labels its own share of the syllables and keeps its own
// sums, which are merged when the round ends.

import parallel
import ./geometry { Point, Syllable }
import ./measuring
import ./moves { Moves }
import ./tally { Tally }

pub data Repertoire {
  labels: List<u8>,  // For each syllable, the index of its nearest centre.
  centres: List<Point>,
  sizes: List<Size>,  // For each centre, how many syllables have its label.
  rounds: Size,       // How many times the centres moved.
  is_settled: Bool,   // False if another round would move them again.
}

pub fn run(
  syllables: [Syllable],
  start: [Point],
  max_rounds: Size,
  share_size: Size,
) -> Repertoire {
  require share_size >= 1

  var centres = copy start, rounds: Size = 0
  var labels = List.filled(syllables.size, u8(0))
  var totals = List.filled(centres.size, Tally.empty())
  var all_moves = List.filled(syllables.size.ceil_div(share_size), Moves.new(0))
  loop {
    parallel.each_index(all_moves.size, k => {
      share = syllables.chunk_up_to(k, share_size)
      all_moves[k] =
        label_share(share, centres, rounds == 0, edit labels.chunk_up_to(k, share_size))
    })

    for moves in all_moves { moves.apply_to(edit totals) }

    // A cluster with no syllables keeps its centre.
    means = List.filled_by(centres.size, label => totals[label].mean() else centres[label])
    is_settled = means == centres
    if is_settled or rounds == max_rounds {
      return Repertoire {
        labels,
        centres,
        sizes: totals.map(total => total.count),
        rounds,
        is_settled,
      }
    }

    centres = means
    rounds += 1
  }
}

fn label_share(
  syllables: [Syllable],
  centres: [Point],
  is_first: Bool,
  edit labels: [u8],
) -> Moves {
  var moves = Moves.new(centres.size)
  if not is_first {
    for at, syllable in syllables { moves.leave(labels[at], syllable) }
  }

  measuring.measure(syllables, centres, edit labels)
  for at, syllable in syllables { moves.join(labels[at], syllable) }
  moves
}
