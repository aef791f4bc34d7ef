import random
import sim
import ./geometry { point_of }
import ./helpers { OtherCentres }
import ./repertoire { repertoire_of }
import ../simulated
import ../tests/compare { answer_of, plain_centres }
import ../tests/plain

// The first of these centres are known, and `held` says which of those are held.
fn known_among(start: [Point], held: [Bool]) -> List<Known> {
  List.filled_by(held.size, label => Known { centre: start[label], is_held: held[label] })
}

fn expect_plain_answer(
  syllables: [Syllable],
  start: [Point],
  max_rounds: Size,
  share_size: Size,
  held: [Bool] = [],
) {
  expected = plain.k_means(syllables, plain_centres(start), held, max_rounds)
  known = known_among(start, held)
  by_cell = sorted.run(syllables, start, known, max_rounds, share_size)
  as_it_came = unsorted.run(syllables, start, known, max_rounds, share_size)
  for found in [by_cell, as_it_came] { expect answer_of(repertoire_of(found, 0, none)) == expected }
}

// Each feature is one of `levels` evenly spaced values from 0 to 255, so few levels give many ties.
fn on_grid(count: Size, levels: Int, edit rng: random.Rng) -> List<Syllable> {
  List.filled_by(count, _ => {
    var syllable: Syllable = [0; 4]
    for edit feature in syllable { feature = u8(rng.below(levels) * (255 / (levels - 1))) }
    syllable
  })
}

type Few = Int where 1 <= it <= 20
type ShareSize = Int where 1 <= it <= 300

data AnyRun {
  syllables: List<Syllable>,
  first: Point,
  rest: OtherCentres,
  max_rounds: u8,
  share_size: Few,
}

fn AnyRun.expect_plain(self, held: [Bool]) {
  start = [@first] + @rest
  expect_plain_answer(@syllables, start, @max_rounds, @share_size, held.first_items(start.size))
}

data TiedRun { seed: Int, clusters: Few, share_size: ShareSize }

fn TiedRun.expect_plain(self, may_hold: Bool) {
  var rng = random.new(@seed)
  levels = [2, 3, 4, 256][rng.below(4)]
  syllables = on_grid(rng.below(400), levels, edit rng)
  start = on_grid(@clusters, levels, edit rng).map(point_of)
  held: List<Bool> = if may_hold { start.map(_ => rng.below(2) == 0) } else { [] }
  expect_plain_answer(syllables, start, 20, @share_size, held)
}

// Each test gets the same time for its generated runs, so joining these would try fewer inputs.
test "any syllables and centres get the plain answer" (drawn: AnyRun) { drawn.expect_plain([]) }

test "any mix of held and free centres gets the plain answer" (drawn: AnyRun, held: List<Bool>) {
  drawn.expect_plain(held)
}

test "syllables with many ties get the plain answer" (drawn: TiedRun) {
  drawn.expect_plain(may_hold: false)
}

test "held centres with many ties get the plain answer" (drawn: TiedRun) {
  drawn.expect_plain(may_hold: true)
}

test "a held centre stays put while a free one moves" {
  syllables: List<Syllable> = [[10, 0, 0, 0], [90, 0, 0, 0]]
  start: List<Point> = [[1, 0, 0, 0], [6001, 0, 0, 0]]
  first_held = run(syllables, start, known_among(start, [true]), 9, 1)
  expect first_held.outcome.centres == [start[0], point_of(syllables[1])]

  second_held = run(syllables, start, known_among(start, [false, true]), 9, 1)
  expect second_held.outcome.centres == [point_of(syllables[0]), start[1]]
}

test "every label can be used" {
  var rng = random.new(3)
  syllables = on_grid(700, 256, edit rng)
  expect_plain_answer(syllables, syllables[..each(1, 16, 17, 256)].map(point_of), 4, 500)
}

test "an empty cluster keeps its centre, and can win syllables later" {
  syllables: List<Syllable> = [[10, 0, 0, 0], [90, 0, 0, 0]]
  start = [point_of([10, 0, 0, 0]), point_of([10, 0, 0, 0]), point_of([0, 0, 0, 255])]
  expect run(syllables, start, [], 0, 1).outcome.sizes == [2, 0, 0]

  found = run(syllables, start, [], 9, 1)
  expect found.labels == [1, 0]
  expect found.outcome.centres[2] == start[2]
}

test "shares of several batches get the plain answer" {
  syllables = simulated.song(5000, kinds: 5, seed: 2)
  expect_plain_answer(syllables, syllables[..each(5, 17)].map(point_of), 6, each(2048, 4200))
}

test "most distances are skipped once the centres settle" {
  syllables = simulated.song(2000, kinds: 4, seed: 2)
  start = syllables[..4].map(point_of)
  method = each(sorted.run, unsorted.run)
  early = method(syllables, start, [], 3, 2000).outcome
  late = method(syllables, start, [], 50, 2000).outcome
  expect method(syllables, start, [], 0, 2000).outcome.measured == 2000
  expect late.is_settled and late.rounds > early.rounds
  expect late.measured - early.measured < 2000 * (late.rounds - early.rounds) / 2
}

test "sorting and labelling take three bytes for each syllable" {
  syllables: List<Syllable> = List.filled_by(8192, i => [u8(i % 16), 0, 0, 0])
  start = syllables[..2].map(point_of)
  twice = syllables + syllables
  small = sim.bytes_allocated(() => { _ = sorted.run(syllables, start, [], 0, twice.size) })
  large = sim.bytes_allocated(() => { _ = sorted.run(twice, start, [], 0, twice.size) })
  expect large - small == 3 * syllables.size
}

test "each unsorted syllable takes three bytes, however many rounds there are" {
  syllables = simulated.song(2000, kinds: 4, seed: 2)
  start = syllables[..4].map(point_of)
  twice = syllables + syllables
  small = sim.bytes_allocated(() => { _ = unsorted.run(syllables, start, [], 5, 4000) })
  large = sim.bytes_allocated(() => { _ = unsorted.run(twice, start, [], 5, 4000) })
  expect large - small == 3 * 2000
}
