// Adds up each cluster's squared distances from its centre, in a pass of its own after the rounds.
// The sums are i128s, since nine billion syllables could overflow an Int.

import parallel
import ./geometry { Point, Syllable, point_of, squared_distance }
import ./model { are_labelled, is_scatter, scatter_of, share_of, squared }

pub fn by_cluster(
  syllables: [Syllable],
  centres: [Point],
  labels: [u8],
  share_size: Size,
) -> List<i128> {
  require share_size >= 1
  proved require centres.size >= 1, are_labelled(syllables, centres, labels)
  claim is_scatter(result, syllables, centres)

  var shares = List.filled(syllables.size.ceil_div(share_size), List<i128>())
  parallel.each_index(shares.size, k => {
    invariant every j in 0..k {
      is_scatter(shares[j], share_of(syllables, j, share_size), centres)
    }

    shares[k] =
      in_share(syllables.chunk_up_to(k, share_size), centres, labels.chunk_up_to(k, share_size))
  })

  prove every label in 0..centres.size {
    shares.sum(share => sum_for(share, label)) == scatter_of(syllables, centres, label)
  } by {
    shares_add_up(shares, syllables, centres, share_size, label)
  }

  merge(shares, centres.size)
}

fn in_share(syllables: [Syllable], centres: [Point], labels: [u8]) -> List<i128> {
  require labels.size == syllables.size
  proved require centres.size >= 1, are_labelled(syllables, centres, labels)
  claim is_scatter(result, syllables, centres)

  var sums = List.filled(centres.size, i128(0))
  for at, syllable in syllables {
    // The code's distance is the model's.
    prove squared_distance(point_of(syllable), centres[labels[at]])
      == squared(syllable, centres[labels[at]])

    sums[labels[at]] += squared_distance(point_of(syllable), centres[labels[at]])
  }

  sums
}

fn merge(shares: [List<i128>], clusters: Size) -> List<i128> {
  claim result.size == clusters
  claim every label in 0..clusters { result[label] == shares.sum(share => sum_for(share, label)) }

  var sums = List.filled(clusters, i128(0))
  for k, share in shares {
    invariant every label in 0..clusters {
      sums[label] == shares[..k].sum(done => sum_for(done, label))
    }

    for label, edit sum in sums { sum += share[label] }
  }

  sums
}

spec fn sum_for(sums: [i128], label: Int) -> Int {
  if 0 <= label < sums.size { Int(sums[label]) } else { 0 }
}

proof fn shares_add_up(
  shares: [List<i128>],
  syllables: [Syllable],
  centres: [Point],
  size: Int,
  label: Int,
) {
  require size >= 1, 0 <= label < centres.size
  require every k in 0..shares.size { is_scatter(shares[k], share_of(syllables, k, size), centres) }
  decreases shares.size
  claim shares.sum(share => sum_for(share, label))
    == scatter_of(syllables[..min(shares.size * size, syllables.size)], centres, label)

  last = shares.size - 1
  if last >= 0 {
    shares_add_up(shares[..last], syllables, centres, size, label)
  }
}
