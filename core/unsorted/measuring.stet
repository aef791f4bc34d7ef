// Measures the distance from syllables to every centre, with a syllable in each lane of a vector.

import ../bounds { margin_between, upper_bound }
import ../geometry { Point, Syllable, max_clusters, max_distance, steps }
import ../model { beats, label_of, square, squared }
import ../proofs/gaps { margin_holds, root_is_at_most }
import ../rows { lanes }

// For each lane, the nearest centre's label, and the squared distances to it and to the runner-up.
type Leaders { labels: [i32; lanes], least: [i32; lanes], second: [i32; lanes] }

type Pairs = [i16; 2 * lanes]

// A syllable has its nearest centre's label, and a margin that holds against every rival.
pub spec fn is_marked(syllable: Syllable, centres: [Point], label: Int, margin: Int) -> Bool {
  opaque

  label == label_of(syllable, centres) and margin_holds(syllable, centres, label, margin)
}

pub spec fn are_marked(
  syllables: [Syllable],
  centres: [Point],
  labels: [u8],
  margins: [u16],
) -> Bool {
  labels.size == syllables.size
    and margins.size == syllables.size
    and every at in 0..syllables.size { is_marked(syllables[at], centres, labels[at], margins[at]) }
}

// Sets each syllable's label to that of its nearest centre, and gives it a fresh margin.
pub simd fn measure(
  syllables: [Syllable],
  centres: [Point],
  edit labels: [u8],
  edit margins: [u16],
) {
  require 1 <= centres.size <= max_clusters
  require labels.size == syllables.size, margins.size == labels.size
  claim are_marked(syllables, centres, labels, margins)

  var at: Size = 0
  while at + lanes <= syllables.size {
    leaders = measure_row(syllables[at..at + lanes], centres)
    for k in 0..lanes { labels[at + k] = u8.wrap(leaders.labels[k]) }
    for k in 0..lanes {
      margins[at + k] = margin_between(leaders.least[k], leaders.second[k])
    }

    at += lanes
  }

  // The last few are padded to a whole row.
  if at < syllables.size {
    var padded: [Syllable; lanes] = [[0; 4]; lanes]
    padded[..syllables.size - at].copy_from(syllables[at..])
    leaders = measure_row(padded, centres)
    for k in 0..syllables.size - at {
      labels[at + k] = u8(leaders.labels[k])
      margins[at + k] = margin_between(leaders.least[k], leaders.second[k])
    }
  }
}

inline fn measure_row(syllables: [Syllable], centres: [Point]) -> Leaders {
  require syllables.size == lanes, centres.size <= max_clusters
  proved require centres.size >= 1
  claim every k in 0..lanes {
    0 <= result.labels[k] < centres.size
      and is_marked(
        syllables[k],
        centres,
        result.labels[k],
        margin_between(result.least[k], result.second[k]),
      )
  }

  // The features are kept in pairs, since one instruction squares and adds two neighbouring i16s.
  var front = [i16(0); 2 * lanes], back = [i16(0); 2 * lanes]
  for k in 0..lanes {
    front[2 * k] = steps(syllables[k][0])
    front[2 * k + 1] = steps(syllables[k][1])
    back[2 * k] = steps(syllables[k][2])
    back[2 * k + 1] = steps(syllables[k][3])
  }

  var labels = [i32(0); lanes], least = [i32(max_distance * max_distance); lanes], second = least
  for label, centre in centres {
    invariant every k in 0..lanes {
      leads_so_far(syllables[k], centres, label, labels[k], least[k], second[k])
    }

    squares = squared_distances(front, back, centre)
    prove every k in 0..lanes { squares[k] == squared(syllables[k], centre) }

    // Only a strictly nearer centre wins, so a tie goes to the lowest label.
    for k in 0..lanes {
      labels[k] = if squares[k] < least[k] { i32(label) } else { labels[k] }
      second[k] = min(second[k], max(least[k], squares[k]))
      least[k] = min(least[k], squares[k])
    }
  }

  prove every k in 0..lanes {
    is_marked(syllables[k], centres, labels[k], margin_between(least[k], second[k]))
  } by {
    leader_is_marked(syllables[k], centres, labels[k], least[k], second[k])
  }

  Leaders { labels, least, second }
}

// The claim shows that nothing here wraps. The wrapping operators only save the guards.
inline fn squared_distances(front: Pairs, back: Pairs, centre: Point) -> [i32; lanes] {
  proved require every k in 0..2 * lanes { 0 <= front[k] <= 16_320 and 0 <= back[k] <= 16_320 }
  claim every k in 0..lanes {
    result[k]
      == square(front[2 * k] - centre[0])
        + square(front[2 * k + 1] - centre[1])
        + square(back[2 * k] - centre[2])
        + square(back[2 * k + 1] - centre[3])
  }

  var front_gaps = [i16(0); 2 * lanes], back_gaps = [i16(0); 2 * lanes]
  for k in 0..2 * lanes {
    front_gaps[k] = front[k] -% centre[k % 2]
    back_gaps[k] = back[k] -% centre[2 + k % 2]
  }

  var squares = [i32(0); lanes]
  for k in 0..lanes {
    squares[k] = pair_squared(front_gaps, k) +% pair_squared(back_gaps, k)
  }

  squares
}

inline fn pair_squared(gaps: Pairs, k: Int) -> i32 {
  require 0 <= k < lanes
  proved require -16_320 <= gaps[2 * k] <= 16_320, -16_320 <= gaps[2 * k + 1] <= 16_320
  claim result == square(gaps[2 * k]) + square(gaps[2 * k + 1])

  i32(gaps[2 * k]) * i32(gaps[2 * k]) +% i32(gaps[2 * k + 1]) * i32(gaps[2 * k + 1])
}

// What a lane holds once it has tried the first `done` centres.
spec fn leads_so_far(
  syllable: Syllable,
  centres: [Point],
  done: Int,
  label: Int,
  least: Int,
  second: Int,
) -> Bool {
  if done == 0 {
    return label == 0 and least == max_distance * max_distance and second == least
  }

  0 <= label < done <= centres.size
    and least == squared(syllable, centres[label])
    and second >= least
    and every other in 0..done {
      other == label
        or (beats(syllable, centres, label, other) and squared(syllable, centres[other]) >= second)
    }
}

proof fn leader_is_marked(
  syllable: Syllable,
  centres: [Point],
  label: Int,
  least: i32,
  second: i32,
) {
  require centres.size >= 1, leads_so_far(syllable, centres, centres.size, label, least, second)
  claim is_marked(syllable, centres, label, margin_between(least, second))

  margin = margin_between(least, second)
  if margin > 0 { root_is_at_most(least, upper_bound(least)) }
}
