import ../simulated
import ../tests/plain_seeding

type Few = Int where 1 <= it <= 6

test "centres are syllables, and repeat only if they must" (
  first: Syllable,
  rest: List<Syllable>,
  count: Few,
  seed: Int,
) {
  syllables = [first] + rest + rest
  different = Set.of(syllables.map(point_of))
  centres = starting_centres(syllables, count, seed)
  expect centres.size == count
  expect different.has_all(Set.of(centres))
  expect Set.of(centres).size == min(count, different.size)
}

test "groups that are far apart get a centre each" (seed: Int) {
  syllables: List<Syllable> = List.filled_by(60, i => [u8(i % 3 * 120), u8(i % 4), u8(i % 5), 0])
  expect starting_centres(syllables, 3, seed).map(centre => centre[0] / 64).sorted()
    == [0, 120, 240]
}

test "a rare syllable is found even if the sample misses it" {
  var syllables = List<Syllable>.filled(10 * sample_size, [1, 1, 1, 1])
  syllables[77] = [9, 9, 9, 9]
  var rng = random.new(1)
  expect not draw_sample(syllables, edit rng).has([9, 9, 9, 9])
  expect starting_centres(syllables, 2, 1) == [point_of([1, 1, 1, 1]), point_of([9, 9, 9, 9])]
}

test "the seed decides the centres" {
  syllables: List<Syllable> = List.filled_by(200, i => [u8(i), u8(i * 7 % 256), 0, 0])
  expect starting_centres(syllables, 4, 1) == starting_centres(syllables, 4, 1)
  expect starting_centres(syllables, 4, 1) != starting_centres(syllables, 4, 2)
}

test "any syllables get the plain version's centres" (
  first: Syllable,
  rest: List<Syllable>,
  count: Few,
  seed: Int,
) {
  syllables = [first] + rest
  expect starting_centres(syllables, count, seed)
    == plain_seeding.starting_centres(syllables, count, seed)
}

test "a song gets the plain version's centres, whether or not it's sampled" {
  song = simulated.song(each(3 * block_size + 1, sample_size + 1), seed: 3)
  expect starting_centres(song, 4, 5) == plain_seeding.starting_centres(song, 4, 5)
}
