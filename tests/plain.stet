// The plain version of k-means, which the package is tested against. It runs on one thread,
// measures every distance and adds up every cluster in each round. It shares no code with the
// package.

pub data Answer {
  labels: List<u8>,
  centres: List<[Int; 4]>,
  sizes: List<Int>,
  rounds: Int,
  is_settled: Bool,
}

// Centres are in 64ths of a unit. `held` says which of the first ones never move.
pub fn k_means(syllables: [[u8; 4]], start: [[Int; 4]], held: [Bool], max_rounds: Int) -> Answer {
  var centres = copy start, rounds = 0
  loop {
    labels = syllables.map(syllable => nearest(syllable, centres))
    var sizes = List.filled(centres.size, 0), sums = List.filled(centres.size, [0; 4])
    for at, label in labels {
      sizes[label] += 1
      for f in 0..4 { sums[label][f] += syllables[at][f] }
    }

    var means = copy centres
    for label, size in sizes {
      if size == 0 { continue }
      for f in 0..4 {
        means[label][f] = sums[label][f].mul_div(64, size, :half_up) else never
      }
    }

    for label, is_held in held {
      if is_held { means[label] = start[label] }
    }

    if means == centres or rounds == max_rounds {
      return Answer { labels, sizes, rounds, is_settled: means == centres, centres }
    }

    centres = means
    rounds += 1
  }
}

// For each cluster, the sum of its syllables' squared distances from its centre.
pub fn scatter(syllables: [[u8; 4]], answer: Answer) -> List<i128> {
  var sums = List.filled(answer.centres.size, i128(0))
  for at, label in answer.labels {
    sums[label] += squared_distance(syllables[at], answer.centres[label])
  }

  sums
}

fn nearest(syllable: [u8; 4], centres: [[Int; 4]]) -> u8 {
  var best = 0, least = Int.max_value()
  for label, centre in centres {
    squared = squared_distance(syllable, centre)
    if squared < least { (best, least) = (label, squared) }
  }

  u8(best)
}

fn squared_distance(syllable: [u8; 4], centre: [Int; 4]) -> Int {
  var squared = 0
  for f in 0..4 {
    gap = 64 * Int(syllable[f]) - centre[f]
    squared += gap * gap
  }

  squared
}
