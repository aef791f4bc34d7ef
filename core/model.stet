// What k-means gives, in the plainest terms. The package's claims are stated in these, and nothing
// here calls its code. Numbers are exact, so nothing here can overflow.

import ./geometry { Coordinate, Point, Syllable }
import ./request { Known }

// The squared distance from a syllable to a centre, in 64ths of a unit.
pub spec fn squared(syllable: Syllable, centre: Point) -> Int {
  opaque

  claim 0 <= result <= 32_640 * 32_640

  square(64 * syllable[0] - centre[0])
    + square(64 * syllable[1] - centre[1])
    + square(64 * syllable[2] - centre[2])
    + square(64 * syllable[3] - centre[3])
}

pub spec fn square(x: Int) -> Int {
  claim result >= 0
  claim if -16_320 <= x <= 16_320 { result <= 16_320 * 16_320 }

  x * x
}

// One centre beats another if it's nearer, or if it's as near and has the lower label.
pub spec fn beats(syllable: Syllable, centres: [Point], label: Int, other: Int) -> Bool {
  0 <= label < centres.size
    and 0 <= other < centres.size
    and squared(syllable, centres[label]) + Int(other < label) <= squared(syllable, centres[other])
}

pub spec fn is_nearest(syllable: Syllable, centres: [Point], label: Int) -> Bool {
  0 <= label < centres.size
    and every other in 0..centres.size { other == label or beats(syllable, centres, label, other) }
}

// The label of the centre that beats all the others.
pub spec fn label_of(syllable: Syllable, centres: [Point]) -> Int {
  opaque

  claim centres.size == 0 or is_nearest(syllable, centres, result)

  var best = 0
  for label in 0..centres.size {
    invariant 0 <= best and (best == 0 or best < label)
    invariant every other in 0..label { other == best or beats(syllable, centres, best, other) }

    if beats(syllable, centres, label, best) { best = label }
  }

  best
}

pub spec fn are_labelled(syllables: [Syllable], centres: [Point], labels: [u8]) -> Bool {
  labels.size == syllables.size
    and every at in 0..syllables.size { labels[at] == label_of(syllables[at], centres) }
}

// A cluster has five totals: the sum of each feature, and then a count of its syllables.
pub const part_count = 5
pub const count_part = 4

pub spec fn part(syllable: Syllable, p: Int) -> Int {
  if 0 <= p < count_part { syllable[p] } else { 1 }
}

// What a syllable adds to one of a cluster's totals.
pub spec fn credit(syllable: Syllable, centres: [Point], label: Int, p: Int) -> Int {
  if label_of(syllable, centres) == label { part(syllable, p) } else { 0 }
}

pub spec fn total(syllables: [Syllable], centres: [Point], label: Int, p: Int) -> Int {
  syllables.sum(syllable => credit(syllable, centres, label, p))
}

// Before the first round there are no centres, and every total is 0.
pub spec fn earlier_total(syllables: [Syllable], before: [Point], label: Int, p: Int) -> Int {
  if before.size == 0 { 0 } else { total(syllables, before, label, p) }
}

// The syllables that one thread gets, if each gets this many.
pub spec fn share_of(syllables: [Syllable], k: Int, size: Int) -> [Syllable] {
  require k >= 0, size >= 1

  syllables[min(k * size, syllables.size)..min(k * size + size, syllables.size)]
}

pub proof fn totals_add_up(syllables: [Syllable], centres: [Point], start: Int, end: Int) {
  require 0 <= start <= end <= syllables.size
  claim every label in 0..centres.size {
    every p in 0..part_count {
      total(syllables[..end], centres, label, p)
        == total(syllables[..start], centres, label, p)
          + total(syllables[start..end], centres, label, p)
    }
  }
}

proof fn totals_are_limited(syllables: [Syllable], centres: [Point], label: Int, p: Int) {
  claim 0
    <= total(syllables, centres, label, p)
    <= 255 * total(syllables, centres, label, count_part)
}

// The mean of one feature of a cluster's syllables, to the nearest 64th, with halves going up.
pub spec fn mean(syllables: [Syllable], centres: [Point], label: Int, f: Int) -> Coordinate {
  count = total(syllables, centres, label, count_part)
  if count <= 0 { return 0 }
  proof totals_are_limited(syllables, centres, label, f)
  i16((128 * total(syllables, centres, label, f) + count) / (2 * count))
}

// The model needs only where a run starts, and which of its first centres are held.
pub spec fn centres_of(known: [Known]) -> [Point] { known.map(each => each.centre) }
pub spec fn held_of(known: [Known]) -> [Bool] { known.map(each => each.is_held) }

// The labels past the end of `held` are free.
pub spec fn is_held(held: [Bool], label: Int) -> Bool { 0 <= label < held.size and held[label] }

// A centre moves to the mean of its syllables, or stays put if it's held or has none.
pub spec fn next_centre(
  syllables: [Syllable],
  centres: [Point],
  held: [Bool],
  label: Int,
) -> Point {
  opaque

  if is_held(held, label) or total(syllables, centres, label, count_part) == 0 {
    return centres.get(label) else [0, 0, 0, 0]
  }

  [
    mean(syllables, centres, label, 0),
    mean(syllables, centres, label, 1),
    mean(syllables, centres, label, 2),
    mean(syllables, centres, label, 3),
  ]
}

pub spec fn next_centres(syllables: [Syllable], centres: [Point], held: [Bool]) -> [Point] {
  opaque

  claim result.size == centres.size
  claim every label in 0..centres.size {
    result[label] == next_centre(syllables, centres, held, label)
  }

  var next: List<Point> = []
  for label in 0..centres.size {
    invariant next.size == label
    invariant every c in 0..label { next[c] == next_centre(syllables, centres, held, c) }

    next = next + [next_centre(syllables, centres, held, label)]
  }

  next
}

pub spec fn centres_after(
  syllables: [Syllable],
  start: [Point],
  held: [Bool],
  rounds: Int,
) -> [Point] {
  claim result.size == start.size

  if rounds <= 0 {
    start
  } else {
    next_centres(syllables, centres_after(syllables, start, held, rounds - 1), held)
  }
}

pub spec fn is_settled_after(
  syllables: [Syllable],
  start: [Point],
  held: [Bool],
  rounds: Int,
) -> Bool {
  centres_after(syllables, start, held, rounds + 1) == centres_after(syllables, start, held, rounds)
}

pub proof fn settled_centres_stay(
  syllables: [Syllable],
  start: [Point],
  held: [Bool],
  done: Int,
  later: Int,
) {
  require 0 <= done <= later, is_settled_after(syllables, start, held, done)
  decreases later
  claim centres_after(syllables, start, held, later) == centres_after(syllables, start, held, done)

  if later > done {
    settled_centres_stay(syllables, start, held, done, later - 1)
  }
}

// The sum of the squared distances from a centre to the syllables that have its label.
pub spec fn scatter_of(syllables: [Syllable], centres: [Point], label: Int) -> Int {
  syllables.sum(syllable => misfit(syllable, centres, label))
}

// What a syllable adds to a cluster's scatter.
pub spec fn misfit(syllable: Syllable, centres: [Point], label: Int) -> Int {
  centre = centres.get(label) else return 0
  if label_of(syllable, centres) == label { squared(syllable, centre) } else { 0 }
}

pub spec fn is_scatter(sums: [i128], syllables: [Syllable], centres: [Point]) -> Bool {
  sums.size == centres.size
    and every label in 0..centres.size { sums[label] == scatter_of(syllables, centres, label) }
}

// The scatter of all the clusters together.
pub spec fn total_scatter(syllables: [Syllable], centres: [Point]) -> Int {
  opaque

  claim result >= 0

  range_list(0, centres.size).sum(label => scatter_of(syllables, centres, label))
}

// How well the centres fit in the end, at the largest cap that a run can have.
pub spec fn final_scatter(syllables: [Syllable], start: [Point], held: [Bool]) -> Int {
  opaque

  claim result >= 0

  total_scatter(syllables, centres_after(syllables, start, held, 1 << 56))
}

// The tries' seeds count up from the first, and after the largest comes the smallest.
pub spec fn nth_seed(first: Int, nth: Int) -> Int {
  opaque

  require Int.min_value() <= first <= Int.max_value(), 0 <= nth <= Int.max_value()
  claim Int.min_value() <= result <= Int.max_value()

  excess = first + nth - Int.max_value()
  if excess > 0 { Int.min_value() + excess - 1 } else { first + nth }
}
