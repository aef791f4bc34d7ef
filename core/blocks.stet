// A patch's runs are scattered, and mostly too short for the processor to see them coming. So
// they're read in blocks, and each is prefetched a few blocks early.

import ./grid { Run }
import ./rows { lanes }

// An offset's features are at most 15, so their sums over this many rows fit in bytes.
pub const block_rows = 16
pub const block_size = block_rows * lanes

pub type BlockSize = Int where 0 <= it <= block_size
pub data Block { start: Size, size: BlockSize }

const blocks_ahead = 6
const offsets_per_line = 32

pub fn cut_into_blocks(runs: [Run], offsets: [u16], edit blocks: List<Block>) {
  blocks.clear()
  for run in runs {
    for at in 0..run.size by block_size {
      block = Block { start: run.start + at, size: min(run.size - at, block_size) }
      if blocks.size < blocks_ahead { prefetch(block, offsets) }
      blocks.push(block)
    }
  }
}

// Call this before reading `blocks[current]`.
pub inline fn read_ahead(blocks: [Block], current: Size, offsets: [u16]) {
  if blocks.get(current + blocks_ahead) is some(block) { prefetch(block, offsets) }
}

inline fn prefetch(block: Block, offsets: [u16]) {
  for line in 0..9 {
    offsets.prefetch(block.start + min(line * offsets_per_line, block.size + lanes))
  }
}
