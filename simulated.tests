test "a seed repeats its song, at any length" {
  long = song(block_size + 50, seed: 4)
  expect song(block_size + 9, seed: 4) == long[..block_size + 9]
  expect long[..50] != long[block_size..]
  expect song(50, seed: 5) != long[..50]
  expect song(0).is_empty()
}

test "a syllable stays within its kind's spread" (seed: Int) {
  var rng = random.new(seed)
  kind = invent_kind(edit rng)
  for _ in 0..50 {
    syllable = sing(kind, edit rng)
    for f in 0..4 {
      expect (Int(syllable[f]) - kind.typical[f]).abs() <= kind.spread
    }
  }
}
