// Syllables, centres and the distances between them. Everything is an integer, so no answer depends
// on a processor or on the order of a sum.

must not panic

pub const feature_count = 4

// A centre is placed to the nearest 1/64 of a feature's unit. That's the finest power of two at
// which a difference of coordinates fits in an i16 and a squared distance in an i32.
pub const steps_per_unit = 64
pub const max_coordinate = 255 * steps_per_unit

// The distance between opposite corners, in steps.
pub const max_distance = 2 * max_coordinate

// A label is one byte.
pub const max_clusters = 256

pub type Syllable = [u8; feature_count]
pub type Coordinate = i16 where 0 <= it <= max_coordinate
pub type Point = [Coordinate; feature_count]
pub type SquaredDistance = i32 where 0 <= it <= max_distance * max_distance

pub fn point_of(syllable: Syllable) -> Point {
  claim every f in 0..feature_count { result[f] == 64 * syllable[f] }

  [steps(syllable[0]), steps(syllable[1]), steps(syllable[2]), steps(syllable[3])]
}

pub inline fn steps(feature: u8) -> Coordinate { i16(feature) * steps_per_unit }

pub fn squared_distance(a: Point, b: Point) -> SquaredDistance {
  claim result == pythagoras(a, b)

  squared_gap(a[0], b[0])
    + squared_gap(a[1], b[1])
    + squared_gap(a[2], b[2])
    + squared_gap(a[3], b[3])
}

pub inline fn squared_gap(a: Coordinate, b: Coordinate) -> i32 {
  claim 0 <= result <= max_coordinate * max_coordinate

  gap = i32(a - b)
  gap * gap
}

// Returns the label of the nearest centre, and the lowest such label if there's a tie.
pub fn nearest(point: Point, centres: [Point]) -> u8 {
  require 1 <= centres.size <= max_clusters
  claim result < centres.size
  claim every centre in centres {
    pythagoras(point, centres[result]) <= pythagoras(point, centre)
  }

  claim every c in 0..result {
    pythagoras(point, centres[result]) < pythagoras(point, centres[c])
  }

  var best: Size = 0
  for c in 1..centres.size {
    if squared_distance(point, centres[c]) < squared_distance(point, centres[best]) { best = c }
  }

  u8(best)
}

// The squared distance, as the claims define it.
pub spec fn pythagoras(a: Point, b: Point) -> Int {
  (a[0] - b[0]) * (a[0] - b[0])
    + (a[1] - b[1]) * (a[1] - b[1])
    + (a[2] - b[2]) * (a[2] - b[2])
    + (a[3] - b[3]) * (a[3] - b[3])
}
