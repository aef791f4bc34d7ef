import ./helpers { OtherCentres }
import ../tests/compare { plain_centres }
import ../tests/plain

type ShareSize = Int where 1 <= it <= 20

test "any syllables and centres get the plain scatter, however they're shared" (
  syllables: List<Syllable>,
  first: Point,
  rest: OtherCentres,
  share_size: ShareSize,
) {
  centres = [first] + rest
  answer = plain.k_means(syllables, plain_centres(centres), [], 0)
  expect by_cluster(syllables, centres, answer.labels, share_size)
    == plain.scatter(syllables, answer)
}

test "the longest possible list of the furthest syllables doesn't overflow" {
  var sums = in_share([[255; 4]], [[0; 4]], [0])
  for _ in 0..48 { sums = merge([sums, sums], 1) }
  expect sums == [i128(32_640 * 32_640) * (1 << 48)]
}
