test "a seed repeats its song, at any length" {
  long = song(block_size + 50, seed: 4)
  expect song(block_size + 9, seed: 4) == long[..block_size + 9]
  expect long[..50] != long[block_size..]
  expect song(50, seed: 5) != long[..50]
  expect song(0).is_empty()
}
