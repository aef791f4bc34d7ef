// The triangle inequality, for proofs. It's stated with squares, so that it needs no roots.

import ../geometry { Point, pythagoras }

pub spec fn is_within(a: Point, b: Point, distance: Int) -> Bool {
  distance >= 0 and pythagoras(a, b) <= distance * distance
}

pub spec fn is_beyond(a: Point, b: Point, distance: Int) -> Bool {
  distance >= 0 and pythagoras(a, b) >= distance * distance
}

pub proof fn no_further(point: Point, from: Point, to: Point, upper: Int, moved: Int) {
  require is_within(point, from, upper), is_within(from, to, moved)
  claim is_within(point, to, upper + moved)

  along_is_limited(point, from, to, upper, moved)
}

pub proof fn no_nearer(point: Point, from: Point, to: Point, lower: Int, moved: Int) {
  require is_beyond(point, from, lower), is_within(from, to, moved)
  claim is_beyond(point, to, max(lower - moved, 0))

  if lower > moved and pythagoras(point, to) < (lower - moved) * (lower - moved) {
    along_is_limited(point, to, from, lower - moved, moved)
  }
}

// The dot product of the two legs of a walk from a to b to c.
spec fn along(a: Point, b: Point, c: Point) -> Int {
  (a[0] - b[0]) * (b[0] - c[0])
    + (a[1] - b[1]) * (b[1] - c[1])
    + (a[2] - b[2]) * (b[2] - c[2])
    + (a[3] - b[3]) * (b[3] - c[3])
}

proof fn along_is_limited(a: Point, b: Point, c: Point, first: Int, second: Int) {
  require is_within(a, b, first), is_within(b, c, second)
  claim pythagoras(a, c) == pythagoras(a, b) + 2 * along(a, b, c) + pythagoras(b, c)
  claim along(a, b, c) <= first * second

  cauchy_schwarz(
    a[0] - b[0],
    a[1] - b[1],
    a[2] - b[2],
    a[3] - b[3],
    b[0] - c[0],
    b[1] - c[1],
    b[2] - c[2],
    b[3] - c[3],
  )
  root_of_product(along(a, b, c), pythagoras(a, b), pythagoras(b, c), first, second)
}

proof fn root_of_product(x: Int, p: Int, q: Int, first: Int, second: Int) {
  require 0 <= p <= first * first, 0 <= q <= second * second, first >= 0, second >= 0
  require x * x <= p * q
  claim x <= first * second

  prove p * q <= (first * second) * (first * second)
}

spec fn square(x: Int) -> Int {
  claim result >= 0

  x * x
}

proof fn cauchy_schwarz(a: Int, b: Int, c: Int, d: Int, e: Int, f: Int, g: Int, h: Int) {
  claim square(a * e + b * f + c * g + d * h)
    <= (a * a + b * b + c * c + d * d) * (e * e + f * f + g * g + h * h)

  // By Lagrange's identity, the difference is a sum of squares.
  prove (a * a + b * b + c * c + d * d) * (e * e + f * f + g * g + h * h)
      - square(a * e + b * f + c * g + d * h)
    == square(a * f - b * e)
      + square(a * g - c * e)
      + square(a * h - d * e)
      + square(b * g - c * f)
      + square(b * h - d * f)
      + square(c * h - d * g)
}
