// Whole answers that a caller may rely on, at the edges of rounding, of the labels and of seeding.

import birdsong { Known, Options, Syllable, cluster }
import ./helpers { expect_centres, held, song_of, with_scatter }

test "a mean of half a step rounds up" {
  found = with_scatter(song_of(List.filled(127, u8(0)) + [1]), Options { clusters: 1 })
  expect_centres(found, [1])
  expect found.is_settled and found.scatter == [4096]
}

test "the last label goes to the one syllable that 255 held centres leave" {
  units = List.filled_by(256, unit => u8(unit))
  known = List.filled_by(255, label => held(i16(64 * label)))
  seed = each(0, 1, -1, Int.min_value(), Int.max_value())
  found = with_scatter(song_of(units), Options { clusters: 256, seed, known })
  expect found.centres[255] == [16_320, 0, 0, 0] and found.labels == units
  expect found.scatter == List.filled(256, i128(0)) and found.is_settled and found.rounds == 0
}

test "a sorted song's centres label the song as it came" {
  song = song_of([200, 10, 204, 12])
  sorted = cluster(song.sorted(), Options { clusters: 2 })
  expect_centres(sorted, [12_928, 704])
  expect sorted.labels == [1, 1, 0, 0]

  found = cluster(song, Options { clusters: 2, known: sorted.centres.map(Known.held) })
  expect found.labels == [0, 1, 0, 1] and found.is_settled and found.rounds == 0
}

test "a published seed keeps its answer beside known centres" {
  set_time_limit(120s)
  song: List<Syllable> = List.filled_by(20_000, i => {
    [u8(i % 251), u8(7 * i % 241), u8(13 * i % 239), u8(29 * i % 233)]
  })

  known: List<Known> = [Known.held([3840; 4]), Known.free([12_800; 4])]
  found = cluster(song, Options { clusters: 4, seed: 3, tries: 3, known })
  expect found.seed == 5 and found.is_settled and found.rounds == 32
  expect found.sizes == [3653, 5338, 5370, 5639]
  expect found.centres == [
    [3840; 4],
    [11_555, 11_552, 6413, 6559],
    [11_238, 3772, 8888, 8636],
    [3783, 9768, 9636, 8832],
  ]
}
