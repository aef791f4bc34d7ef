import random
import ../geometry { Point, Syllable, nearest, point_of }
import ../helpers { corners, nudged }
import ./grid

// Follows the centres through each of these places, and returns how many syllables were measured.
fn expect_true_totals(syllables: [Syllable], path: [List<Point>]) -> Size {
  sorted = grid.sort(syllables, 1)
  var share = copy deal(sorted.patches, 1, path[0].size, sorted.offsets)[0], measured: Size = 0
  var round = Round.new([], path[0])
  for at, centres in path {
    if at > 0 { round = Round.new(path[at - 1], centres) }
    share.follow(round, sorted.offsets)
    measured += share.measured
    var totals = List.filled(centres.size, Tally.empty())
    for syllable in syllables {
      edit total = totals[nearest(point_of(syllable), centres)]
      total = total.plus(Tally.of(syllable))
    }

    expect share.totals() == totals
  }

  measured
}

type Clusters = Int where 1 <= it <= 20

// Real rounds only move centres toward their means. These jump about, by steps of every size.
test "totals stay true however the centres move" (seed: Int, clusters: Clusters) {
  var rng = random.new(seed)
  syllables: List<Syllable> = List.filled_by(150, _ => u32.wrap(rng.next()).le_bytes())
  var path: List<List<Point>> = [syllables[..clusters].map(point_of)]
  for at in 0..6 {
    path.push(path[at].map(centre => nudged(centre, [0, 1, 60, 900, 9000][rng.below(5)], edit rng)))
  }

  _ = expect_true_totals(syllables, path)
}

test "totals stay true as centres creep through crowded cells" (seed: Int) {
  var rng = random.new(seed)
  syllables: List<Syllable> = List.filled_by(300, _ => {
    ((u32.wrap(rng.next()) & 0x0f0f_0f1f) | 0x4040_4040).le_bytes()
  })

  (spread, pace) = ([300, 2000, 9000][rng.below(3)], [1, 4, 16, 64][rng.below(4)])
  start = List.filled_by(rng.between(2, 6), _ => nudged(point_of([72; 4]), spread, edit rng))
  var path: List<List<Point>> = [start]
  for at in 0..12 {
    path.push(path[at].map(centre => nudged(centre, pace, edit rng)))
  }

  _ = expect_true_totals(syllables, path)
}

// Everything is on one line, where the triangle inequality has no slack. The centres' midpoint
// sweeps across a cell, and stops exactly on each syllable.
test "a rival with a lower label wins when it draws level" {
  syllables: List<Syllable> = List.filled_by(160, i => [u8(128 + i % 16), 0, 0, 0])
  (apart, pace) = (each(600, 6000), each(4, 64))
  path: List<List<Point>> = List.filled_by(1280 / pace, at => {
    midpoint = 126 * 64 + at * pace
    [[i16(midpoint - apart), 0, 0, 0], [i16(midpoint + apart), 0, 0, 0]]
  })

  measured = expect_true_totals(syllables, path)
  expect pace > 4 or measured < syllables.size * path.size / 3
}

// Scores, reaches and leads are largest when cells and centres are at opposite corners. The small
// moves keep the one-byte margins in use.
test "nothing overflows at the corners" {
  corner = each(0..16)
  (far, opposite) = (point_of(corners[corner]), point_of(corners[15 - corner]))
  var beside = far
  beside[0] = i16((Int(far[0]) - 1).abs())
  _ = expect_true_totals(corners, [
    [far, beside],
    [beside, far],
    [far, beside],
    [far, opposite],
    [opposite, far],
  ])
}
