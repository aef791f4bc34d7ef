// Makes up birdsong to try the package on.

pub module

import random
import ./birdsong { Syllable }
import ./core/simulator/chorus { sing_together }
import ./core/simulator/kinds { Kind, invent_kind, max_kinds, sing_block }
import ./core/simulator/streams { stream_count }

pub type KindCount = Int where 1 <= it <= max_kinds

// Each block has its own stream of random numbers, so it doesn't matter which thread fills it.
const block_size = 1 << 14

// Returns syllables of several kinds, which may overlap, in a random order. A seed gives the same
// ones on any number of threads, and a shorter song is the start of a longer one.
pub fn song(count: Size, kinds: KindCount = 12, seed: Int = 0) -> List<Syllable> {
  var kind_rng = random.stream(seed, 0)
  all_kinds = List.filled_by(kinds, _ => invent_kind(edit kind_rng))

  var syllables = List<Syllable>.filled(count, [0; 4])
  syllables.parallel_chunks(stream_count * block_size, (start, edit blocks) => {
    rngs = List.filled_by(stream_count, k => random.stream(seed, 1 + start / block_size + k))
    sing_blocks(all_kinds, rngs, block_size, edit blocks)
  })

  syllables
}

// Fills a block of this size from each generator, as far as `blocks` goes.
fn sing_blocks(kinds: [Kind], rngs: [random.Rng], size: Size, edit blocks: [Syllable]) {
  require size >= 1

  if blocks.size == rngs.size * size and sing_together(kinds, rngs, edit blocks) { return }
  blocks.parallel_chunks(size, (at, edit block) => sing_block(kinds, rngs[at / size], edit block))
}
