// A float is most likely to round the wrong way beside a perfect square.
test "roots are rounded outward, by at most a step, at every perfect square" {
  for root in 1..=max_distance {
    square = i32(root * root)
    expect lower_bound(square) == root and upper_bound(square) == root + 1
    expect lower_bound(square - 1) < root <= upper_bound(square - 1)
  }
}

test "a label's rivals don't include its own centre" {
  before: List<Point> = [[0, 0, 0, 0], [50, 0, 0, 0], [99, 0, 0, 0]]
  after: List<Point> = [[0, 30, 40, 1], [50, 1, 1, 0], [99, 0, 0, 0]]
  expect drift_of(0, before, after) == Drift { own: 51, rival: 2 }
  expect drift_of(1, before, after) == Drift { own: 2, rival: 51 }
  expect drift_of(2, before, after) == Drift { own: 0, rival: 51 }
}

test "a margin loses both drifts, and stops at 0" {
  expect loosened(100, Drift { own: 10, rival: 20 }) == 70
  expect loosened(100, Drift { own: 65_000, rival: 1000 }) == 0
}

test "a possible tie is in doubt" { expect is_in_doubt(0) and not is_in_doubt(1) }

// The widest margin that rounding could give a syllable at these two squared distances is in doubt
// once the centres have moved as far as the gap between its bounds.
fn expect_in_doubt(own: Int, rival: Int, shift: Int) {
  widest = min((2 * (rival - own) + 510) >> shift, 255)
  (own_upper, rival_upper) = ((own - 1).isqrt() + 1, (rival - 1).isqrt() + 1)
  gap = rival.isqrt() - own_upper
  expect widest <= last_in_doubt(gap, u16(own_upper + rival_upper), shift)
}

// Each distance is rounded by nearly a whole step, so this fails if either slack is cut.
test "a one-byte margin allows for every rounding at once" {
  expect_in_doubt(100 * 100 + 1, 200 * 200 - 1, 8)
  expect last_in_doubt(98, 301, 8) == 237
}

type Root = Int where 1 <= it <= 4000

test "a one-byte margin runs out no later than its bounds would" (near: Root, further: Root) {
  far = near + 2 + further % 300
  expect_in_doubt(near * near + each(0, 1), far * far - each(0, 1), each(8, 11, 15))
}
