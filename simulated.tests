test "a seed repeats its song, at any length" {
  long = song(block_size + 50, seed: 4)
  expect song(block_size + 9, seed: 4) == long[..block_size + 9]
  expect long[..50] != long[block_size..]
  expect song(50, seed: 5) != long[..50]
  expect song(0).is_empty()
}

test "blocks are the same whether they're sung together, in doubt or cut short" {
  var kind_rng = random.new(1), rngs = List.filled_by(stream_count, k => random.stream(1, k))
  all_kinds = List.filled_by(12, _ => invent_kind(edit kind_rng))

  // This generator's first draw is 0, which `below` replaces.
  if each(false, true) { rngs[2] = random.Rng.from_stand_in((1, 0, 2, 3)) else never }
  var found = List<Syllable>.filled(stream_count * 16 - each(0, 1), [0; 4]), expected = copy found
  sing_blocks(all_kinds, rngs, 16, edit found)
  for k, rng in rngs { sing_block(all_kinds, rng, edit expected.chunk_up_to(k, 16)) }
  expect found == expected
}
