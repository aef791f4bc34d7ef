const two_calls: List<Syllable> = [
  [10, 200, 30, 5],
  [90, 40, 128, 60],
  [12, 203, 30, 5],
  [92, 41, 128, 60],
]

test "two kinds of syllable make two clusters" {
  found = cluster(two_calls, Options { clusters: 2, seed: each(0..4) })
  (whistle, buzz) = (found.labels[0], found.labels[1])
  expect found.labels == [whistle, buzz, whistle, buzz]
  expect found.centres[whistle] == [704, 12_896, 1920, 320]
  expect found.centres[buzz] == [5824, 2592, 8192, 3840]
  expect found.sizes == [2, 2] and found.rounds == 1 and found.is_settled
}

test "a run that reaches its cap says that it hasn't settled" {
  found = cluster(two_calls, Options { clusters: 2, max_rounds: 0 })
  expect found.rounds == 0 and not found.is_settled
}

test "spare clusters are left empty" {
  expect cluster(two_calls, Options { clusters: 6 }).sizes == [1, 1, 1, 1, 0, 0]
}

test "there's no repertoire without syllables" { expect cluster([]) fails NoSyllables {} }

test "the widest options are accepted" {
  most = Int.max_value()
  found = cluster(two_calls, Options {
    clusters: 256,
    seed: each(most, Int.min_value()),
    max_rounds: 1 << 56,
    threads: most,
  })

  expect found.sizes.sum(size => Int(size)) == 4 and found.is_settled
}
