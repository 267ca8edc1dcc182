// Reads runs of encoded cells in batches, with their keys and values in separate arrays.

import masks
import ./encoding { Encoding }

// A batch is small enough to stay in the fastest cache, and large enough for its misses to overlap.
pub const batch_size = 512

const block_words = 64

// Some slots, which may be vacant.
pub data Piece { words: [u64], encoding: Encoding }

// Calls `visit` with the keys and values of the cells, in order, at most `batch_size` at a time.
pub inline fn each_batch<E>(pieces: [Piece], visit: fn(edit [u64], edit [Int]) fails E) fails E {
  var keys = [u64(0); batch_size], values = [0; batch_size], count = 0
  for piece in pieces {
    var start = 0
    while start < piece.words.size {
      (start, count) = piece.extract(start, edit keys, edit values, count)
      if count > batch_size - block_words {
        visit(edit keys[..count], edit values[..count])
        count = 0
      }
    }
  }

  if count > 0 { visit(edit keys[..count], edit values[..count]) }
}

// Adds cells to a batch until it's nearly full. Returns the next word to read, and the new count.
simd fn Piece.extract(
  self,
  first_word: Int,
  edit keys: [u64; batch_size],
  edit values: [Int; batch_size],
  first_count: Int,
) -> (Int, Int) {
  var start = first_word, count = first_count
  while start < @words.size and count <= batch_size - block_words {
    block = @words[start..].first_items(block_words)

    // A branch on whether each slot is vacant would be mispredicted half the time.
    var in_use = bits_where(block, word => word != 0)
    if @encoding.extra == 1 { in_use = (in_use >> 1) & 0x5555_5555_5555_5555 }
    while in_use != 0 {
      cell = @encoding.read(block, in_use.trailing_zeros())
      keys[count] = cell.key
      values[count] = cell.value
      count += 1
      in_use = masks.clear_first_set_bit(in_use)
    }

    start += block.size
  }

  (start, count)
}

inline fn bits_where(block: [u64], test: fn(u64) -> Bool) -> u64 {
  require block.size <= block_words

  if block.size == block_words { return masks.bitmask_x64(at => test(block[at])) }
  var bits: u64 = 0
  for at, word in block { bits |= u64(test(word)) << at }
  bits
}

// Calls `visit` with the key and value of each cell, in order.
pub inline fn each_cell<E>(pieces: [Piece], visit: fn(u64, Int) fails E) fails E {
  each_batch(pieces, (edit keys, edit values) => {
    for at, key in keys { visit(key, values[at]) }
  })
}
