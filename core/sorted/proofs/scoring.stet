part of scoring

spec fn Scorer.is_exact(self, centre: Point) -> Bool {
  @even[0] == middle - centre[0]
    and @odd[0] == middle - centre[1]
    and @even[1] == middle - centre[2]
    and @odd[1] == middle - centre[3]
    and @base
      == 2 * (square(@even[0]) + square(@odd[0]) + square(@even[1]) + square(@odd[1])) - (1 << 29)
}

spec fn Scorer.is_ranked(self, exact: Scorer, rank: Int) -> Bool {
  @even == exact.even
    and @odd == exact.odd
    and @rank() == rank
    and @base - rank == exact.base - exact.rank()
}

// Ranks go by the exact scorers' low bytes, and then by label.
spec fn precedes(exact: [Scorer], a: Int, b: Int) -> Bool {
  0 <= a < exact.size and 0 <= b < exact.size and exact[a].rank() + Int(b <= a) <= exact[b].rank()
}

spec fn Scorers.can_find_labels(self) -> Bool {
  @labels_by_rank.size == @by_label.size and every label in 0..@by_label.size {
    @by_label[label].rank() < @labels_by_rank.size
      and @labels_by_rank[@by_label[label].rank()] == label
  }
}

pub spec fn Scorers.rank(self, label: Int) -> Int {
  if @by_label.get(label) is some(scorer) { scorer.rank() } else { 0 }
}

// These two centres' scores are in the order of their distances, ties included, and differ by twice
// what their squared distances do, give or take a byte.
pub spec fn Scorers.compare_truly(
  self,
  centres: [Point],
  syllable: Syllable,
  a: Int,
  b: Int,
) -> Bool {
  require 0 <= a < centres.size, 0 <= b < centres.size

  lead = @score(b, syllable) - @score(a, syllable)
  exact = 2 * (squared(syllable, centres[b]) - squared(syllable, centres[a]))
  (lead > 0) == beats(syllable, centres, a, b) and exact - 255 <= lead <= exact + 255
}

pub spec fn Scorers.are_for(self, centres: [Point]) -> Bool {
  opaque

  @by_label.size == centres.size and @can_find_labels() and every syllable: Syllable {
    every a in 0..centres.size {
      every b in 0..centres.size { a == b or @compare_truly(centres, syllable, a, b) }
    }
  }
}

proof fn ranks_are_in_order(scorers: Scorers, exact: [Scorer], centres: [Point]) {
  spec order = scorers.labels_by_rank

  require exact.size == centres.size,
    order.size == centres.size,
    scorers.by_label.size == centres.size
  require centres.size <= 256
  require every label in order { label < centres.size }
  require every label in 0..centres.size { exact[label].is_exact(centres[label]) }
  require every label in 0..centres.size { order.has(u8(label)) }
  require every j in 0..order.size {
    every i in 0..j { precedes(exact, order[i], order[j]) }
  }

  require every r in 0..order.size { scorers.by_label[order[r]].is_ranked(exact[order[r]], r) }

  claim scorers.are_for(centres)

  prove every label in 0..centres.size {
    scorers.by_label[label].is_ranked(exact[label], scorers.rank(label))
      and scorers.rank(label) < order.size
      and order[scorers.rank(label)] == label
  }

  prove every syllable: Syllable {
    every a in 0..centres.size {
      every b in 0..centres.size {
        if a != b { scorers.compare_truly(centres, syllable, a, b) }
      }
    }
  } by {
    prove if scorers.rank(a) < scorers.rank(b) {
      precedes(exact, a, b)
    } else {
      precedes(exact, b, a)
    }

    score_is_squared(scorers, exact[a], centres[a], a, syllable)
    score_is_squared(scorers, exact[b], centres[b], b, syllable)
  }
}

// The term that every centre's score leaves out.
spec fn shared_term(syllable: Syllable) -> Int {
  opaque

  8192 * (
    square(syllable[0] - 128) + square(syllable[1] - 128) + square(syllable[2] - 128)
      + square(syllable[3] - 128)
  ) + (1 << 29)
}

proof fn score_is_squared(
  scorers: Scorers,
  exact: Scorer,
  centre: Point,
  label: Int,
  syllable: Syllable,
) {
  require 0 <= label < scorers.by_label.size, exact.is_exact(centre)
  require scorers.by_label[label].is_ranked(exact, scorers.rank(label))
  claim scorers.score(label, syllable) - scorers.rank(label)
    == 2 * squared(syllable, centre) - shared_term(syllable) - exact.rank()
  claim scorers.score(label, syllable).floor_mod(256) == scorers.rank(label)
}

spec fn Scorers.is_lowest(self, label: Int, syllable: Syllable) -> Bool {
  0 <= label < @by_label.size
    and every other in 0..@by_label.size { @score(label, syllable) <= @score(other, syllable) }
}

proof fn nearest_is_label(syllable: Syllable, centres: [Point]) {
  require 1 <= centres.size <= max_clusters
  claim nearest(point_of(syllable), centres) == label_of(syllable, centres)
}

spec fn from_middle(syllable: Syllable) -> u32 { word_of(syllable) ^ 0x8080_8080 }

// Each lane has the lowest of the first `done` scorers' scores.
spec fn are_least(scorers: [Scorer], done: Int, row: Row, least: [i32; lanes]) -> Bool {
  opaque

  every k in 0..lanes { is_least(scorers, done, row[k], least[k]) }
}

spec fn is_least(scorers: [Scorer], done: Int, word: u32, least: Int) -> Bool {
  if done == 0 { return least == i32.max_value() }
  done <= scorers.size
    and (every c in 0..done { least <= scorers[c].score(word) })
    and any c in 0..done { least == scorers[c].score(word) }
}

proof fn least_follows(
  scorers: [Scorer],
  done: Int,
  row: Row,
  before: [i32; lanes],
  after: [i32; lanes],
) {
  require 0 <= done < scorers.size, are_least(scorers, done, row, before)
  require every k in 0..lanes { scorers[done].score(row[k]) <= i32.max_value() }
  require every k in 0..lanes { after[k] == min(Int(before[k]), scorers[done].score(row[k])) }
  claim are_least(scorers, done + 1, row, after)
}

spec fn is_lowest_rank(scorers: [Scorer], word: u32, rank: Int) -> Bool {
  opaque

  any c in 0..scorers.size {
    scorers[c].rank() == rank
      and every d in 0..scorers.size { scorers[c].score(word) <= scorers[d].score(word) }
  }
}

proof fn least_has_rank(scorers: [Scorer], row: Row, least: [i32; lanes], k: Int) {
  require scorers.size >= 1, 0 <= k < lanes, are_least(scorers, scorers.size, row, least)
  claim is_lowest_rank(scorers, row[k], least[k] & 255)
}

proof fn rank_has_label(scorers: Scorers, syllable: Syllable, rank: Int) {
  require scorers.can_find_labels(), is_lowest_rank(scorers.by_label, from_middle(syllable), rank)
  claim 0 <= rank < scorers.labels_by_rank.size
  claim scorers.is_lowest(scorers.labels_by_rank[rank], syllable)

  prove every f in 0..4 { signed(from_middle(syllable), f) == syllable[f] - 128 }
}

pub proof fn scorers_compare_truly(scorers: Scorers, centres: [Point], a: Int, b: Int) {
  require scorers.are_for(centres), 0 <= a < centres.size, 0 <= b < centres.size, a != b
  claim scorers.rank(a) != scorers.rank(b)
  claim every syllable: Syllable { scorers.compare_truly(centres, syllable, a, b) }
}
