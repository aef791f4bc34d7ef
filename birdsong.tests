import random
import sim

const two_calls: List<Syllable> = [
  [10, 200, 30, 5],
  [90, 40, 128, 60],
  [12, 203, 30, 5],
  [92, 41, 128, 60],
]

test "two kinds of syllable make two clusters" {
  found = cluster(two_calls, Options { clusters: 2, seed: each(0..4) })
  (whistle, buzz) = (found.labels[0], found.labels[1])
  expect found.labels == [whistle, buzz, whistle, buzz]
  expect found.centres[whistle] == [704, 12_896, 1920, 320]
  expect found.centres[buzz] == [5824, 2592, 8192, 3840]
  expect found.sizes == [2, 2] and found.rounds == 1 and found.is_settled
}

test "the answer says which seed it came from" (seed: Int) {
  expect cluster(two_calls, Options { clusters: 2, seed }).seed == seed
}

test "a run that reaches its cap says that it hasn't settled" {
  found = cluster(two_calls, Options { clusters: 2, max_rounds: 0 })
  expect found.rounds == 0 and not found.is_settled
}

test "spare clusters are left empty" {
  expect cluster(two_calls, Options { clusters: 6 }).sizes == [1, 1, 1, 1, 0, 0]
}

test "scatter is measured only if it's asked for, and changes nothing else" {
  options = Options { clusters: 2 }
  found = cluster(two_calls, Options { ..options, with_scatter: true })
  sums = found.scatter else panic("it was asked for")
  expect sums[found.labels[0]] == 2 * (64 * 64 + 96 * 96)
  expect sums[found.labels[1]] == 2 * (64 * 64 + 32 * 32)
  expect cluster(two_calls, options) == Repertoire { ..found, scatter: none }
}

test "there's no repertoire without syllables" { expect cluster([]) fails NoSyllables {} }

test "the widest options are accepted" {
  most = Int.max_value()
  found = cluster(two_calls, Options {
    clusters: 256,
    seed: each(most, Int.min_value()),
    max_rounds: 1 << 56,
    threads: most,
    tries: each(1, 100),
  })

  expect found.sizes.sum(size => Int(size)) == 4 and found.is_settled
}

// Fills about `cells` of the grid's cells, apart from the strays, which may be anywhere.
fn song_with_strays(
  count: Size,
  cells: Int,
  seed: Int,
  is_stray: fn(Int) -> Bool,
) -> List<Syllable> {
  var rng = random.new(seed)
  corners = List.filled_by(cells, _ => u32.wrap(rng.next()) & 0xf0f0_f0f0)
  List.filled_by(count, at => {
    word = u32.wrap(rng.next())
    (if is_stray(at) { word } else { corners[rng.below(cells)] | (word & 0x0f0f_0f0f) }).le_bytes()
  })
}

// This counts all that's allocated, even if it's soon freed.
fn bytes_for(song: [Syllable], options: Options) -> Int {
  sim.bytes_allocated(() => { _ = cluster(song, options) })
}

// The megabyte is for fixed tables.
fn expect_few_bytes_each(song: [Syllable], options: Options = Options {}) {
  expect bytes_for(song, Options { ..options, max_rounds: 1 }) <= (1 << 20) + 10 * song.size
}

test "a song with background noise takes only a few bytes for each syllable" {
  expect_few_bytes_each(song_with_strays(300_000, 256, 1, at => at % 7 == 0))
}

test "known centres and scatter keep to the same few bytes, sorted or not" {
  period = each(7, 1000)
  song = song_with_strays(300_000, 256, 1, at => at % period == 0)
  known = List.filled_by(9, label => Known {
    centre: geometry.point_of(song[label / 2]),
    is_held: label % 3 == 0,
  })

  expect_few_bytes_each(song, Options { known, with_scatter: true })
}

test "with no new clusters, more tries cost nothing" {
  options = Options { clusters: 1, known: [Known.free([0; 4])] }
  expect bytes_for(two_calls, Options { ..options, tries: 100 })
    == bytes_for(two_calls, Options { ..options, tries: 1 })
}

test "the tries after a perfect fit cost nothing" {
  options = Options { clusters: 6 }
  expect bytes_for(two_calls, Options { ..options, tries: 100 })
    == bytes_for(two_calls, Options { ..options, tries: 2 })
}

type FewUnits = List<u8> where 1 <= it.size <= 5
type FewClusters = Int where 1 <= it <= 4

// A free known centre makes some seeds miss a perfect fit that a later one finds.
test "whichever try first fits perfectly is the last to cost anything" (
  units: FewUnits,
  known_units: u8?,
  added: FewClusters,
  seed: Int,
) {
  song: List<Syllable> = units.map(unit => [unit, 0, 0, 0])
  known: List<Known> = if known_units is some(unit) {
    [Known.free(geometry.point_of([unit, 0, 0, 0]))]
  } else {
    []
  }

  options = Options { clusters: known.size + added, seed, known, with_scatter: true, tries: 6 }
  best = cluster(song, options)

  // One try isn't compared with any other, so it costs less than the first of several.
  needed = max((best.seed -% seed) + 1, 2)
  is_free = bytes_for(song, options) == bytes_for(song, Options { ..options, tries: needed })
  expect is_free == (best.scatter?.sum() == 0 or needed == options.tries)
}

type SongSize = Int where 60_000 <= it <= 140_000
type CellCount = Int where 1 <= it <= 1200
type Period = Int where 1 <= it <= 400

// A song that repeats itself can mislead any code that reads it at regular intervals.
test "any mix of crowded and stray syllables takes only a few bytes for each" (
  count: SongSize,
  cells: CellCount,
  seed: Int,
  period: Period,
  are_strays_rare: Bool,
) {
  expect_few_bytes_each(
    song_with_strays(count, cells, seed, at => (at % period == 0) == are_strays_rare)
  )
}
