// What a margin means, for proofs. Distances are rounded outward to whole steps, so the gap between
// two of them is never wider than it really is.

import ../geometry { Point, Syllable, point_of, pythagoras }
import ../model { squared }
import ./triangle { is_within, no_further, no_nearer }

pub spec fn root_down(squared_distance: Int) -> Int {
  opaque

  claim result >= 0
  claim if squared_distance >= 0 {
    result * result <= squared_distance < (result + 1) * (result + 1)
  }

  if squared_distance <= 0 { return 0 }
  below = root_down(squared_distance - 1)
  if (below + 1) * (below + 1) <= squared_distance { below + 1 } else { below }
}

pub spec fn root_up(squared_distance: Int) -> Int {
  opaque

  claim result >= 0, squared_distance <= result * result
  claim result == 0 or (result - 1) * (result - 1) < squared_distance

  if squared_distance <= 0 { 0 } else { root_down(squared_distance - 1) + 1 }
}

pub proof fn squares_keep_order(a: Int, b: Int) {
  require b >= 0
  claim if a * a < b * b { a < b }
  claim if a * a <= b * b { a <= b }
}

pub proof fn root_is_at_most(squared_distance: Int, upper: Int) {
  require upper >= 0, squared_distance <= upper * upper
  claim root_up(squared_distance) <= upper
}

pub proof fn root_is_at_least(squared_distance: Int, lower: Int) {
  require lower * lower <= squared_distance
  claim root_down(squared_distance) >= lower
}

// How many steps further from a syllable a rival is than its own centre.
pub spec fn gap(syllable: Syllable, own: Point, rival: Point) -> Int {
  root_down(squared(syllable, rival)) - root_up(squared(syllable, own))
}

pub proof fn gap_decides(syllable: Syllable, own: Point, rival: Point) {
  require gap(syllable, own, rival) > 0
  claim squared(syllable, own) < squared(syllable, rival)
}

// A margin of 0 promises nothing.
pub spec fn margin_holds(syllable: Syllable, centres: [Point], label: Int, margin: Int) -> Bool {
  0 <= label < centres.size and every other in 0..centres.size {
    margin == 0 or other == label or gap(syllable, centres[label], centres[other]) >= margin
  }
}

pub proof fn is_pythagoras(syllable: Syllable, centre: Point) {
  claim squared(syllable, centre) == pythagoras(point_of(syllable), centre)
}

// The triangle inequality: a gap narrows by no more than its two centres moved.
pub proof fn gap_narrows(
  syllable: Syllable,
  own: Point,
  rival: Point,
  new_own: Point,
  new_rival: Point,
  own_moved: Int,
  rival_moved: Int,
) {
  require is_within(own, new_own, own_moved), is_within(rival, new_rival, rival_moved)
  claim gap(syllable, new_own, new_rival) >= gap(syllable, own, rival) - own_moved - rival_moved

  (upper, lower) = (root_up(squared(syllable, own)), root_down(squared(syllable, rival)))
  no_further(point_of(syllable), own, new_own, upper, own_moved)
  root_is_at_most(squared(syllable, new_own), upper + own_moved)

  is_pythagoras(syllable, new_rival)
  no_nearer(point_of(syllable), rival, new_rival, lower, rival_moved)
}
