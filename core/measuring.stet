// Measures the distance from syllables to every centre, with a syllable in each lane of a vector.

import ./bounds { margin_between }
import ./geometry { Point, Syllable, max_clusters, max_distance, nearest, point_of, steps }
import ./rows { lanes }

// For each lane, the nearest centre's label, and the squared distances to it and to the runner-up.
type Row { labels: [i32; lanes], least: [i32; lanes], second: [i32; lanes] }

// Sets each syllable's label to that of its nearest centre, and gives it a fresh margin.
pub simd fn measure(
  syllables: [Syllable],
  centres: [Point],
  edit labels: [u8],
  edit margins: [u16],
) {
  require 1 <= centres.size <= max_clusters
  require labels.size == syllables.size, margins.size == labels.size
  tested claim every at, syllable in syllables {
    labels[at] == nearest(point_of(syllable), centres)
  }

  var at: Size = 0
  while at + lanes <= syllables.size {
    row = measure_row(syllables[at..at + lanes], centres)
    for k in 0..lanes { labels[at + k] = u8.wrap(row.labels[k]) }
    for k in 0..lanes {
      margins[at + k] = margin_between(row.least[k], row.second[k])
    }

    at += lanes
  }

  // The last few are padded to a whole row.
  if at < syllables.size {
    var padded: [Syllable; lanes] = [[0; 4]; lanes]
    padded[..syllables.size - at].copy_from(syllables[at..])
    row = measure_row(padded, centres)
    for k in 0..syllables.size - at {
      labels[at + k] = u8(row.labels[k])
      margins[at + k] = margin_between(row.least[k], row.second[k])
    }
  }
}

inline fn measure_row(syllables: [Syllable], centres: [Point]) -> Row {
  require syllables.size == lanes, centres.size <= max_clusters

  // The features are kept in pairs, since one instruction squares and adds two neighbouring i16s.
  var front = [i16(0); 2 * lanes], back = [i16(0); 2 * lanes]
  for k in 0..lanes {
    front[2 * k] = steps(syllables[k][0])
    front[2 * k + 1] = steps(syllables[k][1])
    back[2 * k] = steps(syllables[k][2])
    back[2 * k + 1] = steps(syllables[k][3])
  }

  var labels = [i32(0); lanes], least = [i32(max_distance * max_distance); lanes], second = least
  for label, centre in centres {
    // Nothing here wraps, as geometry's ranges show. The wrapping operators only save the guards.
    var front_gaps = [i16(0); 2 * lanes], back_gaps = [i16(0); 2 * lanes]
    for k in 0..2 * lanes {
      front_gaps[k] = front[k] -% centre[k % 2]
      back_gaps[k] = back[k] -% centre[2 + k % 2]
    }

    var squared = [i32(0); lanes]
    for k in 0..lanes {
      squared[k] = pair_squared(front_gaps, k) +% pair_squared(back_gaps, k)
    }

    // Only a strictly nearer centre wins, so a tie goes to the lowest label.
    for k in 0..lanes {
      labels[k] = if squared[k] < least[k] { i32(label) } else { labels[k] }
      second[k] = min(second[k], max(least[k], squared[k]))
      least[k] = min(least[k], squared[k])
    }
  }

  Row { labels, least, second }
}

inline fn pair_squared(gaps: [i16; 2 * lanes], k: Int) -> i32 {
  require 0 <= k < lanes

  i32(gaps[2 * k]) * i32(gaps[2 * k]) +% i32(gaps[2 * k + 1]) * i32(gaps[2 * k + 1])
}
