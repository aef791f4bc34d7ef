fn tally_of(syllables: [Syllable]) -> Tally {
  var tally = Tally.empty()
  for syllable in syllables { tally = tally.plus(Tally.of(syllable)) }
  tally
}

test "a mean is rounded to the nearest step" {
  expect tally_of([[0, 0, 7, 255], [0, 1, 7, 255], [1, 1, 7, 255]]).mean() == [21, 43, 448, 16_320]
  expect tally_of([]).mean() is none
}

test "half a step is rounded up" {
  expect Tally { count: 128, sums: [0, 1, 2, 3] }.mean() == [0, 1, 1, 2]
}

test "the longest possible list of the loudest syllables doesn't overflow" {
  var tally = Tally.of([255, 255, 0, 1])
  for _ in 0..48 { tally = tally.plus(tally) }
  expect tally.count == max_syllables
  expect tally.mean() == [16_320, 16_320, 0, 64]
}

test "tallies can be merged and taken apart again" (some_of: List<Syllable>, rest: List<Syllable>) {
  whole = tally_of(some_of + rest)
  expect tally_of(rest).plus(tally_of(some_of)) == whole
  expect whole.minus(tally_of(rest)) == tally_of(some_of)
}
