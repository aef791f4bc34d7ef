// One thread's work in one round, for syllables that aren't worth sorting. Each keeps a label and a
// margin, in separate lists so that they load straight into vectors.

import masks
import ./bounds { Drift, is_in_doubt, loosened }
import ./geometry { Point, Syllable, max_clusters }
import ./measuring { measure }
import ./moves { Moves }

// A batch and its scratch space fit in the fastest cache.
const batch_size = 2048
const lanes = 64
const read_ahead = 1024

// A table of this many u16s fits in one vector, where looking labels up is several times faster.
const few_clusters = 16

// Gives each syllable its first label and margin.
pub fn label(
  syllables: [Syllable],
  centres: [Point],
  edit labels: [u8],
  edit margins: [u16],
) -> Moves {
  var moves = Moves.new(centres.size)
  measure(syllables, centres, edit labels, edit margins)
  for at, syllable in syllables { moves.join(labels[at], syllable) }
  moves.measured = syllables.size
  moves
}

// Brings the labels and margins up to date after the centres have moved. Only the syllables whose
// margins leave their label in doubt are measured.
pub fn relabel(
  syllables: [Syllable],
  centres: [Point],
  drifts: [Drift],
  edit labels: [u8],
  edit margins: [u16],
) -> Moves {
  var moves = Moves.new(centres.size), doubts = Doubts {}
  for start in 0..syllables.size by batch_size {
    end = min(start + batch_size, syllables.size)
    batch = syllables[start..end]
    edit batch_labels = labels[start..end]
    edit batch_margins = margins[start..end]
    count = if drifts.size <= few_clusters {
      loosen<few_clusters>(drifts, batch, batch_labels, edit batch_margins, edit doubts)
    } else {
      loosen<max_clusters>(drifts, batch, batch_labels, edit batch_margins, edit doubts)
    }

    doubts.measure(count, batch, centres)
    for i, at in doubts.places[..count] {
      batch_margins[at] = doubts.margins[i]
      if doubts.labels[i] != batch_labels[at] {
        moves.leave(batch_labels[at], batch[at])
        moves.join(doubts.labels[i], batch[at])
        batch_labels[at] = doubts.labels[i]
      }
    }

    moves.measured += count
  }

  moves
}

// A batch's doubtful syllables, packed together so that they fill the lanes.
type Doubts {
  places: [u16; batch_size] = [0; batch_size],
  syllables: [Syllable; batch_size] = [[0; 4]; batch_size],
  labels: [u8; batch_size] = [0; batch_size],
  margins: [u16; batch_size] = [0; batch_size],
}

fn Doubts.measure(edit self, count: Size, batch: [Syllable], centres: [Point]) {
  for i, at in @places[..count] { @syllables[i] = batch[at] }
  measure(@syllables[..count], centres, edit @labels[..count], edit @margins[..count])
}

// Loosens every margin by its label's drift. It lists the places that are then in doubt, and
// returns how many there are.
simd fn loosen<n>(
  drifts: [Drift],
  syllables: [Syllable],
  labels: [u8],
  edit margins: [u16],
  edit doubts: Doubts,
) -> Size {
  require drifts.size <= n, labels.size <= batch_size
  require margins.size == labels.size

  var own = [u16(0); n], rival = [u16(0); n]
  for label, drift in drifts { (own[label], rival[label]) = (drift.own, drift.rival) }

  var at: Size = 0, count: Size = 0
  while at + lanes <= labels.size {
    // This loop mostly waits for memory. A row of margins takes two cache lines.
    labels.prefetch(at + read_ahead)
    for half in 0..2 { margins.prefetch(at + read_ahead + half * lanes / 2) }

    var row = [u16(0); lanes]
    for k in 0..lanes {
      // Every label is below n. The remainder shows the compiler that it's in the table.
      label = Int(labels[at + k]) % n
      row[k] = loosened(margins[at + k], Drift { own: own[label], rival: rival[label] })
    }

    for k in 0..lanes { margins[at + k] = row[k] }
    var doubtful = masks.bitmask_x64(k => is_in_doubt(row[k]))
    while doubtful != 0 {
      place = at + masks.first_set_bit(doubtful)
      syllables.prefetch(place)  // It's about to be measured.
      doubts.places[count] = u16(place)
      count += 1
      doubtful = masks.clear_first_set_bit(doubtful)
    }

    at += lanes
  }

  for place in at..labels.size {
    margins[place] = loosened(margins[place], drifts[labels[place]])
    if is_in_doubt(margins[place]) {
      doubts.places[count] = u16(place)
      count += 1
    }
  }

  count
}
