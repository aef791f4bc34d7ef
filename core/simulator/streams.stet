// Runs several of `random`'s generators side by side, with one in each lane of a vector. They're
// xoshiro256**, and `random` promises that a seed's numbers won't change in later releases.

import random

pub const stream_count = 8

pub type Draws = [u64; stream_count]
pub type Streams { a: Draws, b: Draws, c: Draws, d: Draws }

pub inline fn Streams.of(rngs: [random.Rng]) -> Streams {
  require rngs.size == stream_count

  blank: Draws = [0; stream_count]
  var a = blank, b = blank, c = blank, d = blank
  for k in 0..stream_count { (a[k], b[k], c[k], d[k]) = rngs[k].stand_in() }
  Streams { a, b, c, d }
}

// What each generator's `next` would return.
pub inline fn Streams.next(edit self) -> Draws {
  var draws: Draws = [0; stream_count]
  for k in 0..stream_count {
    (a, b, c, d) = (@a[k], @b[k], @c[k], @d[k])
    draws[k] = (b *% 5).rotate_left(7) *% 9
    @a[k] = a ^ b ^ d
    @b[k] = a ^ b ^ c
    @c[k] = a ^ c ^ (b <<% 17)
    @d[k] = (b ^ d).rotate_left(45)
  }

  draws
}
