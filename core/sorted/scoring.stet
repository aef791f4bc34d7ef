// Compares distances by scores. A syllable's score for a centre is twice their squared distance,
// less a term that's the same for every centre. That leaves just a dot product.
//
// The dot product is a multiple of 256, so a score's low byte depends only on the centre. It's
// replaced by the centre's rank, in order of that byte and then of label. So no two centres score
// the same, and the lowest score is exactly the nearest centre's, ties included.

part proofs/scoring

import ../geometry { Point, Syllable, max_clusters, max_coordinate, nearest, point_of }
import ../model { are_labelled, beats, label_of, square, squared }
import ../rows { Row, byte, halves_of, lanes, row_at, word_of }
import ./grid { is_corner, syllable_at, word_at }

// Coordinates are taken from the middle of their range, so that a score fits in an i32.
const middle = 8192
type Weight = i16 where middle - max_coordinate <= it <= middle
type Base = i32 where -(1 << 30) <= it <= 1 << 30

// One centre's score for some origin, and its weights for features 0 and 2, and 1 and 3.
pub type Scorer { pub readonly base: Base, even: [Weight; 2], odd: [Weight; 2] }

// The score of a syllable that's this far from the origin in each feature.
spec fn Scorer.score_at(self, a: Int, b: Int, c: Int, d: Int) -> Int {
  @base + 256 * (a * @even[0] + b * @odd[0] + c * @even[1] + d * @odd[1])
}

// The same, for a word that has those four numbers as signed bytes.
pub spec fn Scorer.score(self, word: u32) -> Int {
  opaque

  claim result.floor_mod(256) == @rank()

  @score_at(signed(word, 0), signed(word, 1), signed(word, 2), signed(word, 3))
}

pub spec fn Scorer.rank(self) -> Int { Int(@base).floor_mod(256) }

spec fn signed(word: u32, f: Int) -> Int {
  require 0 <= f < 4

  if byte(word, f) < 128 { byte(word, f) } else { byte(word, f) - 256 }
}

// Every centre's scorer, with 128 in each feature as the origin.
pub type Scorers { by_label: List<Scorer>, labels_by_rank: List<u8> }

pub spec fn Scorers.score(self, label: Int, syllable: Syllable) -> Int {
  opaque

  scorer = @by_label.get(label) else return 0
  scorer.score_at(syllable[0] - 128, syllable[1] - 128, syllable[2] - 128, syllable[3] - 128)
}

pub fn Scorers.of(centres: [Point]) -> Scorers {
  require centres.size <= max_clusters
  claim result.are_for(centres)

  var by_label = centres.map(exact_scorer)
  spec exact = by_label
  var labels_by_rank = List.filled_by(centres.size, label => u8(label))
  labels_by_rank.sort_by(label => by_label[label].base & 255)
  prove every label in labels_by_rank { label < centres.size }

  prove every j in 0..centres.size {
    every i in 0..j { precedes(exact, labels_by_rank[i], labels_by_rank[j]) }
  }

  for rank, label in labels_by_rank {
    by_label[label].base = (by_label[label].base & ~255) + i32(rank)
  }

  proof ranks_are_in_order(Scorers { by_label, labels_by_rank }, exact, centres)
  Scorers { by_label, labels_by_rank }
}

// A centre's scorer before its low byte is replaced.
fn exact_scorer(centre: Point) -> Scorer {
  claim result.is_exact(centre)

  (a, b, c, d) = (middle - centre[0], middle - centre[1], middle - centre[2], middle - centre[3])
  squares = Int(a) * a + Int(b) * b + Int(c) * c + Int(d) * d
  Scorer { base: i32(2 * squares - (1 << 29)), even: [a, c], odd: [b, d] }
}

// Returns a centre's scorer for the offsets from a cell's corner.
pub fn Scorers.from_corner(self, corner: Syllable, label: u8) -> Scorer {
  claim if is_corner(corner) { @gives(result, corner, label) }

  scorer = @by_label[label]
  var base = Int(scorer.base)
  for f, weight in [scorer.even[0], scorer.odd[0], scorer.even[1], scorer.odd[1]] {
    base += 256 * (Int(corner[f]) - 128) * weight
  }

  shifted = Scorer { ..scorer, base: i32(base) }
  shifted
}

// This scorer gives each of a cell's offsets the score that its syllable has for the label.
pub spec fn Scorers.gives(self, scorer: Scorer, corner: Syllable, label: Int) -> Bool {
  opaque

  scorer.rank() == @rank(label) and every offset: u16 {
    scorer.score(word_at(offset)) == @score(label, syllable_at(corner, offset))
  }
}

// A row's features, multiplied by 256, in the pairs that a scorer weighs.
pub type Features {
  even: [i16; 2 * lanes],
  odd: [i16; 2 * lanes],
  pub readonly row: ProofOnly<Row>,
}
  claim every k in 0..lanes {
    @even[2 * k] == 256 * signed(@row[k], 0)
      and @odd[2 * k] == 256 * signed(@row[k], 1)
      and @even[2 * k + 1] == 256 * signed(@row[k], 2)
      and @odd[2 * k + 1] == 256 * signed(@row[k], 3)
  }

// Each byte of the row is a feature less the origin's, in two's complement.
pub inline fn Features.of(row: Row) -> Features {
  claim result.row == row

  halves = halves_of(row)
  var even = [i16(0); 2 * lanes], odd = [i16(0); 2 * lanes]
  for k in 0..2 * lanes { even[k] = i16.wrap(halves[k] <<% 8) }
  for k in 0..2 * lanes { odd[k] = i16.wrap(halves[k] & 0xff00) }
  Features { even, odd, row: proof_only(row) }
}

pub inline fn Scorer.scores(self, features: Features) -> [i32; lanes] {
  claim every k in 0..lanes { result[k] == @score(features.row[k]) }

  var even: [Weight; 2 * lanes] = [0; 2 * lanes], odd: [Weight; 2 * lanes] = [0; 2 * lanes]
  for k in 0..2 * lanes { (even[k], odd[k]) = (@even[k % 2], @odd[k % 2]) }

  var scores = [i32(0); lanes]
  for k in 0..lanes {
    scores[k] = @base + dot(features.even, even, k) + dot(features.odd, odd, k)
  }

  scores
}

// This is one instruction for a whole row.
inline fn dot(pairs: [i16; 2 * lanes], weights: [Weight; 2 * lanes], k: Int) -> i32 {
  require 0 <= k < lanes

  i32(pairs[2 * k]) * i32(weights[2 * k]) + i32(pairs[2 * k + 1]) * i32(weights[2 * k + 1])
}

// The difference of two scorers, which takes half the work of using both.
pub type Duel { base: Term, even: [DuelWeight; 2], odd: [DuelWeight; 2] }

type Term = i32 where -(1 << 23) <= it <= 1 << 23
type DuelWeight = i16 where -max_coordinate <= it <= max_coordinate

pub spec fn Duel.is_between(self, first: Scorer, second: Scorer) -> Bool {
  @base == (Int(second.base) - first.base).floor_div(256) and every i in 0..2 {
    @even[i] == second.even[i] - first.even[i] and @odd[i] == second.odd[i] - first.odd[i]
  }
}

pub spec fn Duel.lead(self, word: u32) -> Int {
  opaque

  @base
    + byte(word, 0) * @even[0]
    + byte(word, 1) * @odd[0]
    + byte(word, 2) * @even[1]
    + byte(word, 3) * @odd[1]
}

pub inline fn Duel.of(first: Scorer, second: Scorer) -> Duel {
  claim result.is_between(first, second)

  Duel {
    base: i32((Int(second.base) - first.base) >> 8),
    even: [second.even[0] - first.even[0], second.even[1] - first.even[1]],
    odd: [second.odd[0] - first.odd[0], second.odd[1] - first.odd[1]],
  }
}

// The second's score less the first's, divided by 256 and rounded down. So it's negative exactly
// where the second wins. Each byte of the row is a feature less the origin's, and isn't negative.
pub inline fn Duel.leads(self, row: Row) -> [Lead; lanes] {
  claim every k in 0..lanes { result[k] == @lead(row[k]) }

  halves = halves_of(row)
  (even, odd) = (weigh<0>(halves, @even), weigh<8>(halves, @odd))
  var leads: [Lead; lanes] = [0; lanes]
  for k in 0..lanes { leads[k] = @base + even[k] + odd[k] }
  leads
}

pub type Lead = i32 where -(1 << 25) <= it <= 1 << 25
type Feature = i16 where 0 <= it <= 255

inline fn weigh<shift>(halves: [u16; 2 * lanes], pair: [DuelWeight; 2]) -> [Term; lanes] {
  claim every k in 0..lanes {
    result[k]
      == ((halves[2 * k] >> shift) & 255) * Int(pair[0])
        + ((halves[2 * k + 1] >> shift) & 255) * Int(pair[1])
  }

  var features: [Feature; 2 * lanes] = [0; 2 * lanes]
  var weights: [DuelWeight; 2 * lanes] = [0; 2 * lanes], sums: [Term; lanes] = [0; lanes]
  for k in 0..2 * lanes { features[k] = i16((halves[k] >> shift) & 255) }
  for k in 0..2 * lanes { weights[k] = pair[k % 2] }
  for k in 0..lanes {
    sums[k] = i32(features[2 * k]) * i32(weights[2 * k])
      + i32(features[2 * k + 1]) * i32(weights[2 * k + 1])
  }

  sums
}

// A table of this many labels fits in one vector, where looking them up is several times faster.
const few_clusters = 32

// Each scorer is loaded once for a tile of this many rows.
const tile_rows = 4
const tile_size = tile_rows * lanes
const read_ahead = 1024

// Sets each syllable's label to that of its nearest centre.
pub fn label_all(syllables: [Syllable], centres: [Point], edit labels: [u8]) {
  require 1 <= centres.size <= max_clusters, labels.size == syllables.size
  claim are_labelled(syllables, centres, labels)

  scorers = Scorers.of(centres)
  done = if centres.size <= few_clusters {
    label_tiles<few_clusters>(syllables, scorers, edit labels)
  } else {
    label_tiles<max_clusters>(syllables, scorers, edit labels)
  }

  prove every at in 0..done { labels[at] == label_of(syllables[at], centres) }

  for at in done..syllables.size {
    proof nearest_is_label(syllables[at], centres)
    labels[at] = nearest(point_of(syllables[at]), centres)
  }
}

// Labels whole tiles, and returns how many syllables those had.
simd fn label_tiles<n>(syllables: [Syllable], scorers: Scorers, edit labels: [u8]) -> Size {
  require scorers.labels_by_rank.size <= n, labels.size == syllables.size
  proved require n <= 256, scorers.by_label.size >= 1, scorers.can_find_labels()
  claim result <= syllables.size
  claim every at in 0..result { scorers.is_lowest(labels[at], syllables[at]) }

  var by_rank = [u8(0); n], at: Size = 0
  for rank, label in scorers.labels_by_rank { by_rank[rank] = label }
  while at + tile_size <= syllables.size {
    var features = [Features.of([0; lanes]); tile_rows]
    for r in 0..tile_rows {
      invariant every q in 0..r {
        every k in 0..lanes {
          features[q].row[k] == from_middle(syllables[at + q * lanes + k])
        }
      }

      syllables.prefetch(at + r * lanes + read_ahead)
      var row = row_at(syllables, at + r * lanes)
      for k in 0..lanes { row[k] ^= 0x8080_8080 }
      features[r] = Features.of(row)
    }

    ranks = lowest_ranks(scorers.by_label, features)
    prove every i in 0..tile_size {
      ranks[i] < scorers.labels_by_rank.size
        and scorers.is_lowest(scorers.labels_by_rank[ranks[i]], syllables[at + i])
    } by {
      rank_has_label(scorers, syllables[at + i], ranks[i])
    }

    // Every rank is below n. The remainder shows the compiler that it's in the table.
    for k in 0..tile_size { labels[at + k] = by_rank[Int(ranks[k]) % n] }
    at += tile_size
  }

  at
}

// For each syllable of a tile, the rank of the scorer that gives it the lowest score.
inline fn lowest_ranks(scorers: [Scorer], features: [Features; tile_rows]) -> [u8; tile_size] {
  proved require scorers.size >= 1
  claim every i in 0..tile_size {
    is_lowest_rank(scorers, features[i / lanes].row[i % lanes], result[i])
  }

  var least = [[i32.max_value(); lanes]; tile_rows]
  for done, scorer in scorers {
    invariant every r in 0..tile_rows { are_least(scorers, done, features[r].row, least[r]) }

    for r in 0..tile_rows {
      scores = scorer.scores(features[r])
      spec before = least[r]
      least[r] = lower(least[r], scores)
      proof least_follows(scorers, done, features[r].row, before, least[r])
    }
  }

  var ranks = [u8(0); tile_size]
  for r in 0..tile_rows {
    for k in 0..lanes { ranks[r * lanes + k] = u8(least[r][k] & 255) }
  }

  prove every i in 0..tile_size {
    is_lowest_rank(scorers, features[i / lanes].row[i % lanes], ranks[i])
  } by {
    prove ranks[i] == least[i / lanes][i % lanes] & 255
    least_has_rank(scorers, features[i / lanes].row, least[i / lanes], i % lanes)
  }

  ranks
}

inline fn lower(a: [i32; lanes], b: [i32; lanes]) -> [i32; lanes] {
  claim every k in 0..lanes { result[k] == min(a[k], b[k]) }

  var least = [i32(0); lanes]
  for k in 0..lanes { least[k] = min(a[k], b[k]) }
  least
}
