// Adds up each cluster's squared distances from its centre, in a pass of its own after the rounds.
// The sums are i128s, since nine billion syllables could overflow an Int.

import parallel
import ./geometry { Point, Syllable, point_of, squared_distance }

pub fn by_cluster(
  syllables: [Syllable],
  centres: [Point],
  labels: [u8],
  share_size: Size,
) -> List<i128> {
  require share_size >= 1

  var shares = List.filled(syllables.size.ceil_div(share_size), List<i128>())
  parallel.each_index(shares.size, k => {
    shares[k] =
      in_share(syllables.chunk_up_to(k, share_size), centres, labels.chunk_up_to(k, share_size))
  })

  merge(shares, centres.size)
}

fn in_share(syllables: [Syllable], centres: [Point], labels: [u8]) -> List<i128> {
  var sums = List.filled(centres.size, i128(0))
  for at, syllable in syllables {
    sums[labels[at]] += squared_distance(point_of(syllable), centres[labels[at]])
  }

  sums
}

fn merge(shares: [List<i128>], clusters: Size) -> List<i128> {
  var sums = List.filled(clusters, i128(0))
  for share in shares {
    for label, edit sum in sums { sum += share[label] }
  }

  sums
}
