import ./kinds { Spread, invent_kind, sing_block }

type KindCount = Int where 1 <= it <= max_kinds

// If the lanes are sure of their kinds, they have to match. This returns whether they were.
fn sings_plainly(kind_count: KindCount, rngs: [random.Rng]) -> Bool {
  var kind_rng = copy rngs[0]
  all_kinds = List.filled_by(kind_count, _ => invent_kind(edit kind_rng))
  size = 2 * batch_size
  var found = List<Syllable>.filled(stream_count * size, [0; 4]), expected = copy found
  for k, rng in rngs { sing_block(all_kinds, rng, edit expected.chunk(k, size)) }
  is_sure = sing_together(all_kinds, rngs, edit found)
  expect not is_sure or found == expected
  is_sure
}

fn rngs_of(seed: Int) -> List<random.Rng> {
  List.filled_by(stream_count, k => random.stream(seed, k))
}

// This undoes the generator's two multiplications and its rotation.
fn about_to_draw(draw: u64) -> random.Rng {
  b = (draw *% 0x8e38_e38e_38e3_8e39).rotate_right(7) *% 0xcccc_cccc_cccc_cccd
  rng = random.Rng.from_stand_in((1, b, 2, 3)) else never
  var trial = copy rng
  expect trial.next() == draw
  rng
}

test "each lane sings what its generator would alone" (seed: Int, kind_count: KindCount) {
  _ = sings_plainly(kind_count, rngs_of(seed))
}

test "the lanes are sure of ordinary draws" {
  expect sings_plainly(each(1, 2, 12, 255, 256), rngs_of(1))
}

test "a draw at the edge between two kinds is left in doubt" {
  var rngs = rngs_of(1)
  third = u64.max_value() / 3
  rngs[each(0, stream_count - 1)] = about_to_draw(each(0, third, third + 1, third + (1 << 30)))
  expect not sings_plainly(12, rngs)
}

test "a draw just clear of the edge gets the right kind" {
  var rngs = rngs_of(1)
  rngs[3] = about_to_draw(each(0x5555_5553_ffff_ffff, 0x5555_5556_0000_0000))
  expect sings_plainly(12, rngs)
}

test "every roll is scaled as it is for one syllable" {
  spread: Spread = u8(each(32..=64))
  kind = Kind { typical: [spread, 255 - spread, 128, 100], spread }
  kinds_row = quarters_of([packed(kind); stream_count])
  for roll in 0..=1020 {
    dice = List.filled_by(4, die => u16((roll + die) / 4))
    (a, b) = (dice[0] + 256 * dice[1], dice[2] + 256 * dice[3])
    row = sing_row(kinds_row, [a; width], [b; width])
    for f, typical in kind.typical {
      expect row[f] == Int(typical) + (((roll - 510) * spread + 256) >> 9)
    }
  }
}
