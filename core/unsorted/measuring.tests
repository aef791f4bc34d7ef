import random
import ../bounds { lower_bound }
import ../geometry { nearest, point_of, squared_distance }
import ../helpers { corners }

fn expect_nearest(syllables: [Syllable], centres: [Point]) {
  var labels = List.filled(syllables.size, u8(99))
  var margins = List.filled(syllables.size, u16(0))
  measure(syllables, centres, edit labels, edit margins)
  expect labels == syllables.map(syllable => nearest(point_of(syllable), centres))
  for at, syllable in syllables {
    squares = centres.map(centre => squared_distance(point_of(syllable), centre)).sorted()
    expect margins[at] == margin_between(squares[0], squares[1])
  }
}

test "whole rows and the last few are all measured" {
  var rng = random.new(1)
  syllables: List<Syllable> = List.filled_by(50, _ => u32.wrap(rng.next()).le_bytes())
  expect_nearest(syllables[..each(0, 1, 15, 16, 17, 50)], syllables[..7].map(point_of))
}

test "the corners are measured without overflow, and their ties go to the lowest label" {
  expect_nearest(corners, [point_of(corners[each(0..16)]), point_of(corners[each(0..16)])])
}

// The rival's squared distance is one less than 8,193 squared, which a float can't tell apart.
test "a lower bound isn't rounded up to the next whole distance" {
  expect lower_bound(8193 * 8193 - 1) < 8193
  expect_nearest(List.filled(lanes + 1, [0; 4]), [[1, 0, 0, 0], [8192, 128, 0, 0]])
}
