// One thread's work in one round. Each syllable keeps a label and a margin, in separate lists so
// that they load straight into vectors.

part proofs/labelling

import masks
import ../bounds { Drift, are_drifts, is_drift, is_in_doubt, loosened }
import ../geometry { Point, Syllable, max_clusters }
import ../model { are_labelled, beats, label_of, part, part_count, total, totals_add_up }
import ../proofs/gaps { gap, gap_decides, gap_narrows }
import ./measuring { are_marked, is_marked, measure }
import ./moves { Moves }

// A batch and its scratch space fit in the fastest cache.
const batch_size = 2048
const read_ahead = 1024

// A vector has room for this many labels.
const label_lanes = 64

// A table of this many u16s fits in one vector, where looking labels up is several times faster.
const few_clusters = 16

// Gives each syllable its first label and margin.
pub fn label(
  syllables: [Syllable],
  centres: [Point],
  edit labels: [u8],
  edit margins: [u16],
) -> Moves {
  claim are_marked(syllables, centres, labels, margins), result.is_for(centres.size)
  claim every c in 0..centres.size {
    every p in 0..part_count { result.net(c, p) == total(syllables, centres, c, p) }
  }

  var moves = Moves.new(centres.size)
  measure(syllables, centres, edit labels, edit margins)
  for at, syllable in syllables {
    invariant every c in 0..centres.size {
      every p in 0..part_count { moves.net(c, p) == total(syllables[..at], centres, c, p) }
    }

    prove is_marked(syllable, centres, labels[at], margins[at])
    prove labels[at] == label_of(syllable, centres)
    moves.join(labels[at], syllable)
  }

  moves.measured = syllables.size
  moves
}

// Brings the labels and margins up to date after the centres have moved. Only the syllables whose
// margins leave their label in doubt are measured.
pub fn relabel(
  syllables: [Syllable],
  before: ProofOnly<List<Point>>,
  centres: [Point],
  drifts: [Drift],
  edit labels: [u8],
  edit margins: [u16],
) -> Moves {
  proved require are_drifts(drifts, before, centres), are_marked(syllables, before, labels, margins)
  claim are_marked(syllables, centres, labels, margins), result.is_for(centres.size)
  claim every c in 0..centres.size {
    every p in 0..part_count {
      result.net(c, p) == total(syllables, centres, c, p) - total(syllables, before, c, p)
    }
  }

  var moves = Moves.new(centres.size), doubts = Doubts {}, start: Size = 0
  while start < syllables.size {
    invariant start <= syllables.size, moves.is_for(centres.size)

    invariant every c in 0..centres.size {
      every p in 0..part_count {
        moves.net(c, p)
          == total(syllables[..start], centres, c, p) - total(syllables[..start], before, c, p)
      }
    }

    end = min(start + batch_size, syllables.size)
    edit batch_labels = labels[start..end]
    edit batch_margins = margins[start..end]
    batch = syllables[start..end]
    doubts.relabel(
      batch,
      before,
      centres,
      drifts,
      edit batch_labels,
      edit batch_margins,
      edit moves,
    )
    proof totals_add_up(syllables, before, start, end)
    start = end
  }

  moves
}

inline fn Doubts.relabel(
  edit self,
  batch: [Syllable],
  before: ProofOnly<List<Point>>,
  centres: [Point],
  drifts: [Drift],
  edit labels: [u8],
  edit margins: [u16],
  edit moves: Moves,
) {
  proved require are_drifts(drifts, before, centres), are_marked(batch, before, labels, margins)
  proved require moves.is_for(centres.size)
  claim are_marked(batch, centres, labels, margins), moves.is_for(centres.size)
  claim every c in 0..centres.size {
    every p in 0..part_count {
      moves.net(c, p) - (old moves).net(c, p)
        == total(batch, centres, c, p) - total(batch, before, c, p)
    }
  }

  proof marks_are_labels(batch, before, labels, margins)
  count = if drifts.size <= few_clusters {
    loosen<few_clusters>(drifts, batch, labels, edit margins, edit self)
  } else {
    loosen<max_clusters>(drifts, batch, labels, edit margins, edit self)
  }

  prove every at in 0..batch.size {
    margins[at] == 0 or is_marked(batch[at], centres, labels[at], margins[at])
  } by {
    skipping_is_safe(batch[at], before, centres, labels[at], (old margins)[at], drifts[labels[at]])
  }

  @measure(count, batch, centres)
  for i, at in @places[..count] {
    invariant every j in 0..batch.size {
      is_marked(batch[j], centres, labels[j], margins[j]) or @lists(j, i, count)
    }

    invariant every c in 0..centres.size {
      every p in 0..part_count {
        moves.net(c, p) - (old moves).net(c, p)
          == labelled(batch, labels, c, p) - total(batch, before, c, p)
      }
    }

    margins[at] = @margins[i]
    if @labels[i] != labels[at] {
      proof relabelling_moves_one(batch, labels, at, @labels[i], centres.size)
      moves.leave(labels[at], batch[at])
      moves.join(@labels[i], batch[at])
      labels[at] = @labels[i]
    }
  }

  moves.measured += count
  proof marks_are_labels(batch, centres, labels, margins)
}

// A batch's doubtful syllables, packed together so that they fill the lanes.
type Doubts {
  places: [u16; batch_size] = [0; batch_size],
  syllables: [Syllable; batch_size] = [[0; 4]; batch_size],
  labels: [u8; batch_size] = [0; batch_size],
  margins: [u16; batch_size] = [0; batch_size],
}

fn Doubts.measure(edit self, count: Size, batch: [Syllable], centres: [Point]) {
  claim @places == old @places, count <= batch_size
  claim every i in 0..count {
    @places[i] < batch.size and is_marked(batch[@places[i]], centres, @labels[i], @margins[i])
  }

  for i, at in @places[..count] { @syllables[i] = batch[at] }
  measure(@syllables[..count], centres, edit @labels[..count], edit @margins[..count])
}

// Loosens every margin by its label's drift. It lists the places that are then in doubt, and
// returns how many there are.
simd fn loosen<n>(
  drifts: [Drift],
  syllables: [Syllable],
  labels: [u8],
  edit margins: [u16],
  edit doubts: Doubts,
) -> Size {
  require drifts.size <= n, labels.size <= batch_size
  require margins.size == labels.size
  proved require every at in 0..labels.size { labels[at] < drifts.size }
  claim every at in 0..labels.size {
    margins[at] == loosened((old margins)[at], drifts[labels[at]])
  }

  claim result <= batch_size
  claim every at in 0..labels.size { margins[at] > 0 or doubts.lists(at, 0, result) }

  var own = [u16(0); n], rival = [u16(0); n]
  for label, drift in drifts { (own[label], rival[label]) = (drift.own, drift.rival) }

  var at: Size = 0, count: Size = 0
  while at + label_lanes <= labels.size {
    invariant every i in at..labels.size { margins[i] == (old margins)[i] }
    invariant every i in 0..at { margins[i] == loosened((old margins)[i], drifts[labels[i]]) }
    invariant every i in 0..at { margins[i] > 0 or doubts.lists(i, 0, count) }

    // This loop mostly waits for memory. A row of margins takes two cache lines.
    labels.prefetch(at + read_ahead)
    for half in 0..2 { margins.prefetch(at + read_ahead + half * label_lanes / 2) }

    var row = [u16(0); label_lanes]
    for k in 0..label_lanes {
      // Every label is below n. The remainder shows the compiler that it's in the table.
      label = Int(labels[at + k]) % n
      row[k] = loosened(margins[at + k], Drift { own: own[label], rival: rival[label] })
    }

    for k in 0..label_lanes { margins[at + k] = row[k] }
    var doubtful = masks.bitmask_x64(k => is_in_doubt(row[k]))
    while doubtful != 0 {
      invariant every i in 0..at + label_lanes {
        margins[i] > 0 or doubts.lists(i, 0, count) or has_bit(doubtful, i - at)
      }

      place = at + masks.first_set_bit(doubtful)
      syllables.prefetch(place)  // It's about to be measured.
      doubts.places[count] = u16(place)
      count += 1
      doubtful = masks.clear_first_set_bit(doubtful)
    }

    at += label_lanes
  }

  for place in at..labels.size {
    invariant every i in 0..place { margins[i] > 0 or doubts.lists(i, 0, count) }

    margins[place] = loosened(margins[place], drifts[labels[place]])
    if is_in_doubt(margins[place]) {
      doubts.places[count] = u16(place)
      count += 1
    }
  }

  count
}
