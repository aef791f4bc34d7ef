// A patch's runs are far apart, and mostly too short for the processor to see them coming. So
// they're read in blocks, and each is prefetched a few blocks early.

import ../rows { lanes }
import ./grid { Run, fits, gathered, piece, runs_fit }

// An offset's features are at most 15, so their sums over this many rows fit in bytes.
pub const block_rows = 16
pub const block_size = block_rows * lanes

pub type BlockSize = Int where 0 <= it <= block_size
pub data Block { start: Size, size: BlockSize }

const blocks_ahead = 6
const offsets_per_line = 32

// A block may begin partway through a cache line, and so reach into one more.
const max_block_lines = block_size / offsets_per_line + 1

pub spec fn in_blocks(offsets: [u16], blocks: [Block]) -> [u16] {
  last = blocks.last() else return []
  in_blocks(offsets, blocks[..blocks.size - 1]) + piece(offsets, last.start, last.size)
}

pub spec fn blocks_fit(offsets: [u16], blocks: [Block]) -> Bool {
  every block in blocks { fits(offsets, block.start, block.size) }
}

// How many lanes of its last row a run or a block leaves over.
pub spec fn spare_lanes(size: Int) -> Int { (-size).floor_mod(lanes) }

pub fn cut_into_blocks(runs: [Run], offsets: [u16], edit blocks: List<Block>) {
  proved require runs_fit(offsets, runs)
  claim blocks_fit(offsets, blocks), in_blocks(offsets, blocks) == gathered(offsets, runs)
  claim blocks.sum(block => spare_lanes(block.size)) == runs.sum(run => spare_lanes(run.size))

  blocks.clear()
  for r, run in runs {
    invariant blocks.sum(block => spare_lanes(block.size))
      == runs[..r].sum(each => spare_lanes(each.size))

    var at: Size = 0
    while at < run.size {
      invariant at <= run.size, at == run.size or at % lanes == 0, blocks_fit(offsets, blocks)
      invariant in_blocks(offsets, blocks)
        == gathered(offsets, runs[..r]) + piece(offsets, run.start, at)
      invariant blocks.sum(block => spare_lanes(block.size))
        == runs[..r].sum(each => spare_lanes(each.size)) + spare_lanes(at)

      block = Block { start: run.start + at, size: min(run.size - at, block_size) }
      if blocks.size < blocks_ahead { prefetch(block, offsets) }
      blocks.push(block)
      at += block.size
    }
  }
}

// Call this before reading `blocks[current]`.
pub inline fn prefetch_ahead(blocks: [Block], current: Size, offsets: [u16]) {
  if blocks.get(current + blocks_ahead) is some(block) { prefetch(block, offsets) }
}

// A fixed count needs no branch, so a short block asks again for the last line that it will read.
inline fn prefetch(block: Block, offsets: [u16]) {
  for line in 0..max_block_lines {
    offsets.prefetch(block.start + min(line * offsets_per_line, block.size + lanes))
  }
}
