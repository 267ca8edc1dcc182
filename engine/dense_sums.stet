// Sums of products for a short range of keys, in which a key is its own hash. It's much faster than
// Sums, but only while every product and every running total fits in an Int.

import masks
import ./blocks { Block }
import ./encoding { Cell, word_bytes }
import ./pieces { block_words }

pub type DenseSums { sums: List<Int> }

// The range starts at a multiple of its size, so a key's low bits are its position.
pub fn DenseSums.new(range_bits: Int) -> DenseSums {
  DenseSums { sums: List.filled(1 << range_bits, 0) }
}

pub fn DenseSums.bytes(self) -> Int { @sums.size * word_bytes }

// Returns false if something didn't fit, after which the sums are only good for clearing.
pub fn DenseSums.add_all(
  edit self,
  first_key: u64,
  keys: [u64],
  lefts: [Int],
  rights: [Int],
) -> Bool {
  require lefts.size == keys.size, rights.size == keys.size

  edit sums = @sums[..]
  for at, key in keys {
    edit sum = sums[Int(key ^ first_key)]
    sum = sum.checked_add(lefts[at].checked_mul(rights[at]) else return false) else return false
  }

  true
}

pub fn DenseSums.set_all(edit self, first_key: u64, keys: [u64], values: [Int]) {
  require values.size == keys.size

  edit sums = @sums[..]
  for at, key in keys { sums[Int(key ^ first_key)] = values[at] }
}

pub fn DenseSums.clear(edit self) { @sums.fill(0) }

// Returns the sums that aren't zero, and clears them.
pub simd fn DenseSums.drain(edit self, first_key: u64) -> Block {
  size = @sums.count(sum => sum != 0)
  var magnitudes: u64 = 0
  for sum in @sums { magnitudes |= encoding.magnitude(sum) }

  Block.new(size, first_key | u64(@sums.size - 1), magnitudes, (edit words, slot) => {
    var next = 0
    for start in 0..@sums.size by block_words {
      edit block = @sums[start..].first_items(block_words)
      var in_use = pieces.bits_where(block, sum => sum != 0)
      while in_use != 0 {
        at = in_use.trailing_zeros()
        value = replace(edit block[at], 0)
        slot.write(edit words, next, Cell { key: first_key | u64(start + at), value })
        next += slot.step()
        in_use = masks.clear_first_set_bit(in_use)
      }
    }
  })
}
