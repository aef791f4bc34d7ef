import random
import ../bounds { drift_of }
import ../geometry { nearest, point_of, squared_distance }
import ../helpers { nudged }

type Clusters = Int where 1 <= it <= 20

// Real rounds only move centres toward their means. These jump about, by steps of every size.
test "labels and margins stay true however the centres move" (seed: Int, clusters: Clusters) {
  var rng = random.new(seed)
  syllables: List<Syllable> = List.filled_by(150, _ => u32.wrap(rng.next()).le_bytes())
  var centres = syllables[..clusters].map(point_of)
  var labels = List.filled(150, u8(0))
  var margins = List.filled(150, u16(0))
  _ = label(syllables, centres, edit labels, edit margins)
  for _ in 0..6 {
    moved = centres.map(centre => nudged(centre, [0, 1, 60, 900, 9000][rng.below(5)], edit rng))
    drifts = List.filled_by(clusters, each => drift_of(each, centres, moved))
    before = replace(edit centres, moved)
    _ = relabel(syllables, proof_only(before), centres, drifts, edit labels, edit margins)
    for at, syllable in syllables {
      point = point_of(syllable)
      expect labels[at] == nearest(point, centres)
      own = F64(squared_distance(point, centres[labels[at]])).sqrt()
      for other, centre in centres {
        rival = F64(squared_distance(point, centre)).sqrt()
        expect other == labels[at] or rival - own >= F64(margins[at])
      }
    }
  }
}

// The margins and drifts are exact here: centres at 110 and 100 steps both move to 104. There are
// syllables for a row of lanes, and one left over.
test "a rival with a lower label wins when it draws level" {
  syllables = List<Syllable>.filled(label_lanes + 1, [0, 0, 0, 0])
  after: List<Point> = [[104, 0, 0, 0], [0, 104, 0, 0]]
  var labels = List.filled(syllables.size, u8(1))
  var margins = List.filled(syllables.size, u16(10))
  drifts = [Drift { own: 6, rival: 4 }, Drift { own: 4, rival: 6 }]
  _ = relabel(syllables, proof_only([]), after, drifts, edit labels, edit margins)
  expect labels.all(label => label == 0)
}
