// Gathers cells into blocks, where it isn't known how many will come.

import ./blocks { Block }
import ./encoding { Cell, cell_bytes }
import ./heap

const block_cells = 1 << 13

// An allowance for what a block takes besides its cells: its header, and its place in lists.
const bytes_per_block = 512

pub type Writer { blocks: List<Block> = [], buffer: List<Cell> = [] }

pub fn Writer.new() -> Writer { Writer {} }

// A zero takes no slot.
pub inline fn Writer.add(edit self, key: u64, value: Int) {
  if value == 0 { return }
  @buffer.push(Cell { key, value })
  if @buffer.size == block_cells { @flush() }
}

// Returns the blocks, and the most memory that was needed besides their cells.
pub fn Writer.finish(take self) -> (List<Block>, Int) {
  most_buffered = if @blocks.is_empty() { @buffer.size } else { block_cells }
  if not @buffer.is_empty() { @flush() }
  scratch_bytes = heap.grown_list(most_buffered, cell_bytes) + @blocks.size * bytes_per_block
  (take @blocks, scratch_bytes)
}

fn Writer.flush(edit self) {
  @blocks.push(Block.of_cells(@buffer))
  @buffer.clear()
}
