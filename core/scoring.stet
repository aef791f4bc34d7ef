// Compares distances by scores. A syllable's score for a centre is twice their squared distance,
// less a term that's the same for every centre. That leaves just a dot product.
//
// The dot product is a multiple of 256, so a score's low byte depends only on the centre. It's
// replaced by the centre's rank, in order of that byte and then of label. So no two centres score
// the same, and the lowest score is exactly the nearest centre's, ties included.

import ./geometry { Point, Syllable, max_clusters, max_coordinate, nearest, point_of }
import ./rows { Row, halves_of, lanes, row_at }

// Coordinates are taken from the middle of their range, so that a score fits in an i32.
const middle = 8192
type Weight = i16 where middle - max_coordinate <= it <= middle
type Base = i32 where -(1 << 30) <= it <= 1 << 30

// One centre's score for some origin, and its weights for features 0 and 2, and 1 and 3.
pub type Scorer { pub readonly base: Base, even: [Weight; 2], odd: [Weight; 2] }

// Every centre's scorer, with 128 in each feature as the origin.
pub type Scorers { by_label: List<Scorer>, labels_by_rank: List<u8> }

pub fn Scorers.of(centres: [Point]) -> Scorers {
  require centres.size <= max_clusters

  var by_label = centres.map(centre => Scorer {
    base: i32(2 * centre.sum(steps => (Int(steps) - middle).pow(2)) - (1 << 29)),
    even: [middle - centre[0], middle - centre[2]],
    odd: [middle - centre[1], middle - centre[3]],
  })

  var labels_by_rank = List.filled_by(centres.size, label => u8(label))
  labels_by_rank.sort_by(label => by_label[label].base & 255)
  for rank, label in labels_by_rank {
    by_label[label].base = (by_label[label].base & ~255) + i32(rank)
  }

  Scorers { by_label, labels_by_rank }
}

// Returns a centre's scorer for the offsets from a cell's corner.
pub fn Scorers.from_corner(self, corner: Syllable, label: u8) -> Scorer {
  scorer = @by_label[label]
  var base = Int(scorer.base)
  for f, weight in [scorer.even[0], scorer.odd[0], scorer.even[1], scorer.odd[1]] {
    base += 256 * (Int(corner[f]) - 128) * weight
  }

  Scorer { ..scorer, base: i32(base) }
}

// A row's features, multiplied by 256, in the pairs that a scorer weighs.
pub type Features { even: [i16; 2 * lanes], odd: [i16; 2 * lanes] }

// Each byte of the row is a feature less the origin's, in two's complement.
pub inline fn Features.of(row: Row) -> Features {
  halves = halves_of(row)
  var even = [i16(0); 2 * lanes], odd = [i16(0); 2 * lanes]
  for k in 0..2 * lanes { even[k] = i16.wrap(halves[k] <<% 8) }
  for k in 0..2 * lanes { odd[k] = i16.wrap(halves[k] & 0xff00) }
  Features { even, odd }
}

pub inline fn Scorer.scores(self, features: Features) -> [i32; lanes] {
  var even: [Weight; 2 * lanes] = [0; 2 * lanes], odd: [Weight; 2 * lanes] = [0; 2 * lanes]
  for k in 0..2 * lanes { (even[k], odd[k]) = (@even[k % 2], @odd[k % 2]) }

  var scores = [i32(0); lanes]
  for k in 0..lanes {
    scores[k] = @base + dot(features.even, even, k) + dot(features.odd, odd, k)
  }

  scores
}

// This is one instruction for a whole row.
inline fn dot(pairs: [i16; 2 * lanes], weights: [Weight; 2 * lanes], k: Int) -> i32 {
  require 0 <= k < lanes

  i32(pairs[2 * k]) * i32(weights[2 * k]) + i32(pairs[2 * k + 1]) * i32(weights[2 * k + 1])
}

// The difference of two scorers, which takes half the work of using both.
pub type Duel { base: Term, even: [DuelWeight; 2], odd: [DuelWeight; 2] }

type Term = i32 where -(1 << 23) <= it <= 1 << 23
type DuelWeight = i16 where -max_coordinate <= it <= max_coordinate

pub inline fn Duel.of(first: Scorer, second: Scorer) -> Duel {
  Duel {
    base: i32((Int(second.base) - first.base) >> 8),
    even: [second.even[0] - first.even[0], second.even[1] - first.even[1]],
    odd: [second.odd[0] - first.odd[0], second.odd[1] - first.odd[1]],
  }
}

// The second's score less the first's, divided by 256 and rounded down. So it's negative exactly
// where the second wins. Each byte of the row is a feature less the origin's, and isn't negative.
pub inline fn Duel.leads(self, row: Row) -> [Lead; lanes] {
  halves = halves_of(row)
  (even, odd) = (weigh<0>(halves, @even), weigh<8>(halves, @odd))
  var leads: [Lead; lanes] = [0; lanes]
  for k in 0..lanes { leads[k] = @base + even[k] + odd[k] }
  leads
}

pub type Lead = i32 where -(1 << 25) <= it <= 1 << 25
type Feature = i16 where 0 <= it <= 255

inline fn weigh<shift>(halves: [u16; 2 * lanes], pair: [DuelWeight; 2]) -> [Term; lanes] {
  var features: [Feature; 2 * lanes] = [0; 2 * lanes]
  var weights: [DuelWeight; 2 * lanes] = [0; 2 * lanes], sums: [Term; lanes] = [0; lanes]
  for k in 0..2 * lanes { features[k] = i16((halves[k] >> shift) & 255) }
  for k in 0..2 * lanes { weights[k] = pair[k % 2] }
  for k in 0..lanes {
    sums[k] = i32(features[2 * k]) * i32(weights[2 * k])
      + i32(features[2 * k + 1]) * i32(weights[2 * k + 1])
  }

  sums
}

// A table of this many labels fits in one vector, where looking them up is several times faster.
const few_clusters = 32

// Each scorer is loaded once for this many rows.
const block_rows = 4
const block_size = block_rows * lanes
const read_ahead = 1024

// Sets each syllable's label to that of its nearest centre.
pub fn label_all(syllables: [Syllable], centres: [Point], edit labels: [u8]) {
  require 1 <= centres.size <= max_clusters, labels.size == syllables.size
  tested claim every at, syllable in syllables {
    labels[at] == nearest(point_of(syllable), centres)
  }

  scorers = Scorers.of(centres)
  done = if centres.size <= few_clusters {
    label_blocks<few_clusters>(syllables, scorers, edit labels)
  } else {
    label_blocks<max_clusters>(syllables, scorers, edit labels)
  }

  for at in done..syllables.size { labels[at] = nearest(point_of(syllables[at]), centres) }
}

// Labels whole blocks, and returns how many syllables those had.
simd fn label_blocks<n>(syllables: [Syllable], scorers: Scorers, edit labels: [u8]) -> Size {
  require scorers.labels_by_rank.size <= n, labels.size == syllables.size

  var by_rank = [u8(0); n], at: Size = 0
  for rank, label in scorers.labels_by_rank { by_rank[rank] = label }
  while at + block_size <= syllables.size {
    var features = [Features.of([0; lanes]); block_rows]
    for r in 0..block_rows {
      syllables.prefetch(at + r * lanes + read_ahead)
      var row = row_at(syllables, at + r * lanes)
      for k in 0..lanes { row[k] ^= 0x8080_8080 }
      features[r] = Features.of(row)
    }

    var least = [[i32.max_value(); lanes]; block_rows]
    for scorer in scorers.by_label {
      for r in 0..block_rows {
        scores = scorer.scores(features[r])
        for k in 0..lanes { least[r][k] = min(least[r][k], scores[k]) }
      }
    }

    var ranks = [u8(0); block_size]
    for r in 0..block_rows {
      for k in 0..lanes { ranks[r * lanes + k] = u8(least[r][k] & 255) }
    }

    // Every rank is below n. The remainder shows the compiler that it's in the table.
    for k in 0..block_size { labels[at + k] = by_rank[Int(ranks[k]) % n] }
    at += block_size
  }

  at
}
