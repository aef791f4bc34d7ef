test "a syllable stays within its kind's spread" (seed: Int) {
  var rng = random.new(seed)
  kind = invent_kind(edit rng)
  for _ in 0..50 {
    syllable = sing(kind, edit rng)
    for f in 0..4 {
      expect (Int(syllable[f]) - kind.typical[f]).abs() <= kind.spread
    }
  }
}
