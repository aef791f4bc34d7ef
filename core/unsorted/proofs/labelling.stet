part of labelling

// A margin that held still holds once it's loosened, wherever the centres have moved. If that
// leaves no doubt, the syllable has the label that measuring would give it, ties included.
proof fn skipping_is_safe(
  syllable: Syllable,
  before: [Point],
  after: [Point],
  label: Int,
  margin: u16,
  drift: Drift,
) {
  require is_marked(syllable, before, label, margin), is_drift(drift, label, before, after)

  spec left = loosened(margin, drift)

  claim is_in_doubt(left) or is_marked(syllable, after, label, left)

  if not is_in_doubt(left) {
    prove every other in 0..after.size {
      if other != label { gap(syllable, after[label], after[other]) >= left }
    } by {
      (own, rival) = (before[label], before[other])
      gap_narrows(syllable, own, rival, after[label], after[other], drift.own, drift.rival)
    }

    // Any gap at all rules out a tie.
    prove every other in 0..after.size {
      if other != label { beats(syllable, after, label, other) }
    } by {
      gap_decides(syllable, after[label], after[other])
    }
  }
}

spec fn Doubts.lists(self, place: Int, from: Int, to: Int) -> Bool {
  any i in 0..batch_size { from <= i < to and @places[i] == place }
}

// One of a cluster's totals by the syllables' labels, which may be out of date.
spec fn labelled(syllables: [Syllable], labels: [u8], label: Int, p: Int) -> Int {
  require labels.size == syllables.size

  if labels.size == 0 { return 0 }
  last = labels.size - 1
  labelled(syllables[..last], labels[..last], label, p)
    + if labels[last] == label { part(syllables[last], p) } else { 0 }
}

proof fn relabelling_moves_one(
  syllables: [Syllable],
  labels: [u8],
  at: Int,
  to: u8,
  clusters: Int,
) {
  require labels.size == syllables.size, 0 <= at < labels.size
  decreases labels.size
  claim every c in 0..clusters {
    every p in 0..part_count {
      labelled(syllables, labels.with_item_at(at, to), c, p)
        == labelled(syllables, labels, c, p)
          + (if c == to { part(syllables[at], p) } else { 0 })
          - (if c == labels[at] { part(syllables[at], p) } else { 0 })
    }
  }

  last = labels.size - 1
  if at < last {
    relabelling_moves_one(syllables[..last], labels[..last], at, to, clusters)
  }
}

pub proof fn marks_are_labels(
  syllables: [Syllable],
  centres: [Point],
  labels: [u8],
  margins: [u16],
) {
  require are_marked(syllables, centres, labels, margins)
  decreases labels.size
  claim are_labelled(syllables, centres, labels)
  claim every at in 0..labels.size { labels[at] < centres.size }
  claim every c in 0..centres.size {
    every p in 0..part_count {
      labelled(syllables, labels, c, p) == total(syllables, centres, c, p)
    }
  }

  last = labels.size - 1
  if last >= 0 {
    marks_are_labels(syllables[..last], centres, labels[..last], margins[..last])
  }
}
