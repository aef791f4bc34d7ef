test "each lane gives its own generator's numbers" (seed: Int) {
  var rngs = List.filled_by(stream_count, k => random.stream(seed, k))
  var streams = Streams.of(rngs)
  for _ in 0..10 {
    draws = streams.next()
    for k, edit rng in rngs { expect draws[k] == rng.next() }
  }
}
