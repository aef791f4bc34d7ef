import ../../simulated
import ../../tests/plain_seeding
import ../geometry { squared_distance }
import ./sample { max_sample_size, weights_per_stride }

type Few = Int where 1 <= it <= 6

test "centres are syllables, and repeat only if they must" (
  first: Syllable,
  rest: List<Syllable>,
  count: Few,
  seed: Int,
) {
  syllables = [first] + rest + rest
  different = Set.of(syllables.map(point_of))
  centres = starting_centres(syllables, count, seed)
  expect centres.size == count
  expect different.has_all(Set.of(centres))
  expect Set.of(centres).size == min(count, different.size)
}

test "groups that are far apart get a centre each" (seed: Int) {
  syllables: List<Syllable> = List.filled_by(60, i => [u8(i % 3 * 120), u8(i % 4), u8(i % 5), 0])
  expect starting_centres(syllables, 3, seed).map(centre => centre[0] / 64).sorted()
    == [0, 120, 240]
}

test "a rare syllable is found even if the sample misses it" {
  var syllables = List<Syllable>.filled(10 * max_sample_size, [1, 1, 1, 1])
  syllables[77] = [9, 9, 9, 9]
  var rng = random.new(1)
  expect not Sample.draw(syllables, [], edit rng).syllables.has([9, 9, 9, 9])
  expect starting_centres(syllables, 2, 1) == [point_of([1, 1, 1, 1]), point_of([9, 9, 9, 9])]
}

test "the seed decides the centres" {
  syllables: List<Syllable> = List.filled_by(200, i => [u8(i), u8(i * 7 % 256), 0, 0])
  expect starting_centres(syllables, 4, 1) == starting_centres(syllables, 4, 1)
  expect starting_centres(syllables, 4, 1) != starting_centres(syllables, 4, 2)
}

test "any syllables get the plain version's centres" (
  first: Syllable,
  rest: List<Syllable>,
  count: Few,
  seed: Int,
) {
  syllables = [first] + rest
  expect starting_centres(syllables, count, seed)
    == plain_seeding.starting_centres(syllables, count, seed)
}

test "a song gets the plain version's centres, whether or not it's sampled" {
  song = simulated.song(each(3 * weights_per_stride + 1, max_sample_size + 1), seed: 3)
  expect starting_centres(song, 4, 5) == plain_seeding.starting_centres(song, 4, 5)
}

type Spare = Int where 0 <= it <= 6

// Some of these are at syllables, some are a step away from one, and the others are anywhere.
fn known_among(syllables: [Syllable], steps_away: [Bool], others: [Point]) -> List<Point> {
  var known = copy others
  for at, is_away in steps_away {
    var centre = point_of(syllables[at % syllables.size])
    if is_away { centre[0] = i16((centre[0] - 1).abs()) }
    known.push(centre)
  }

  known
}

test "new centres follow the known ones, and repeat only if they must" (
  first: Syllable,
  rest: List<Syllable>,
  steps_away: List<Bool>,
  others: List<Point>,
  spare: Few,
  seed: Int,
) {
  syllables = [first] + rest + rest
  known = known_among(syllables, steps_away, others)
  centres = starting_centres(syllables, known.size + spare, seed, known.map(Known.free))
  expect centres.size == known.size + spare and centres[..known.size] == known

  unknown = Set.of(syllables.map(point_of)).difference(Set.of(known))
  end = known.size + min(spare, unknown.size)
  added = Set.of(centres[known.size..end])
  expect unknown.has_all(added) and added.size == end - known.size
  expect centres[end..].all(centre => centre == centres[0])
}

test "any known centres get the plain version's new ones" (
  first: Syllable,
  rest: List<Syllable>,
  steps_away: List<Bool>,
  other: Point,
  spare: Spare,
  seed: Int,
) {
  syllables = [first] + rest
  known = known_among(syllables, steps_away, [other])
  expect starting_centres(syllables, known.size + spare, seed, known.map(Known.held))
    == plain_seeding.starting_centres(syllables, known.size + spare, seed, known)
}

// The last of each 200 syllables is of a rare kind, 80 units from the rest. Both are boxes.
fn song_with_rare_kind(count: Size, rare_width: Int, strays: Size) -> List<Syllable> {
  var rng = random.new(count)
  List.filled_by(count, at => {
    if at < strays { return u32.wrap(rng.next()).le_bytes() }
    is_rare = at % 200 == 199
    var syllable: Syllable = [if is_rare { 180 } else { 100 }, 100, 100, 100]
    width = if is_rare { rare_width } else { 20 }
    for edit feature in syllable { feature = u8(feature + rng.between(-width, width)) }
    syllable
  })
}

test "a rare kind comes before a split of a common one, even if it never varies" {
  set_time_limit(120s)
  song = song_with_rare_kind(each(2001, max_sample_size + 1), each(0, 15), strays: 0)
  expect starting_centres(song, 2, 1, [Known.held([6400; 4])])[1][0] >= 165 * 64
}

test "a stray or two don't come before a split of a common kind" {
  song = song_with_rare_kind(1001, 0, strays: 2).filter(syllable => syllable[0] != 180)
  expect squared_distance(starting_centres(song, 2, 1, [Known.held([6400; 4])])[1], [6400; 4])
    < (40 * 64).pow(2)
}

test "a song with a rare kind gets the plain version's new centres" {
  set_time_limit(120s)
  song = song_with_rare_kind(2001, each(0, 15), strays: each(0, 10))
  known: List<Point> = [[6400, 6417, 6380, 6400]]
  expect starting_centres(song, 3, 2, known.map(Known.free))
    == plain_seeding.starting_centres(song, 3, 2, known)
}
