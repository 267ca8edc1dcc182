// Sums of products for a short range of keys, in which a key is its own hash. It's much faster than
// Sums, but only while every product and every running total fits in an Int.

import masks
import ./blocks { Block }
import ./encoding { Cell, figure_in, is_int, word_bytes }
import ./pieces { block_words }

pub type DenseSums { sums: List<Int> }

// The sum for a key, which is zero outside the range that starts at `first_key`.
spec fn sum_in(sums: [Int], first_key: u64, key: u64) -> Int {
  if (key ^ first_key) < sums.size { sums[Int(key ^ first_key)] } else { 0 }
}

pub spec fn DenseSums.is_clear(self) -> Bool {
  every sum in @sums { sum == 0 }
}

// The exact sum of a key's products among the first `count`.
pub spec fn products_for(key: u64, keys: [u64], lefts: [Int], rights: [Int], count: Int) -> Int {
  require 0 <= count <= keys.size, count <= lefts.size, count <= rights.size
  decreases count

  if count == 0 { return 0 }
  at = count - 1
  products_for(key, keys, lefts, rights, at)
    + if keys[at] == key { lefts[at] * rights[at] } else { 0 }
}

// The range starts at a multiple of its size, so a key's low bits are its position.
pub fn DenseSums.new(range_bits: Int) -> DenseSums {
  claim result.is_clear()

  DenseSums { sums: List.filled(1 << range_bits, 0) }
}

pub fn DenseSums.bytes(self) -> Int { @sums.size * word_bytes }

// Returns false if something didn't fit, after which the sums are only good for clearing.
pub fn DenseSums.add_all(
  edit self,
  first_key: u64,
  keys: [u64],
  lefts: [Int],
  rights: [Int],
) -> Bool {
  require lefts.size == keys.size, rights.size == keys.size

  spec before = old @sums

  claim if result {
    every key: u64 {
      sum_in(@sums, first_key, key)
        == sum_in(before, first_key, key) + products_for(key, keys, lefts, rights, keys.size)
    }
  }

  // It only gives up if a product or a running total doesn't fit.
  claim result == every at, key in keys {
    is_int(lefts[at] * rights[at])
      and is_int(sum_in(before, first_key, key) + products_for(key, keys, lefts, rights, at + 1))
  }

  edit sums = @sums[..]
  for at, key in keys {
    invariant every each: u64 {
      sum_in(sums, first_key, each)
        == sum_in(before, first_key, each) + products_for(each, keys, lefts, rights, at)
    }

    invariant every n in 0..at {
      is_int(lefts[n] * rights[n])
        and is_int(
          sum_in(before, first_key, keys[n]) + products_for(keys[n], keys, lefts, rights, n + 1)
        )
    }

    proof positions_differ(first_key, key)
    edit sum = sums[Int(key ^ first_key)]
    sum = sum.checked_add(lefts[at].checked_mul(rights[at]) else return false) else return false
  }

  true
}

pub fn DenseSums.set_all(edit self, first_key: u64, keys: [u64], values: [Int]) {
  require values.size == keys.size

  edit sums = @sums[..]
  for at, key in keys { sums[Int(key ^ first_key)] = values[at] }
}

pub fn DenseSums.clear(edit self) {
  claim @is_clear()

  @sums.fill(0)
}

// Returns the sums that aren't zero, and clears them.
pub simd fn DenseSums.drain(edit self, first_key: u64) -> Block {
  claim @is_clear()
  claim if is_range(first_key, (old @sums).size) {
    every key: u64 {
      figure_in(result.cells(), key) == sum_in(old @sums, first_key, key)
    }
  }

  claim if is_range(first_key, (old @sums).size) {
    every cell in result.cells() { cell.value != 0 }
  }

  spec before = @sums
  spec is_valid = is_range(first_key, @sums.size)
  size = @sums.count(sum => sum != 0)
  var magnitudes: u64 = 0
  for at, sum in @sums {
    invariant every n in 0..at { encoding.magnitude(@sums[n]) <= magnitudes }

    magnitudes |= encoding.magnitude(sum)
  }

  Block.new(size, first_key | u64(@sums.size - 1), magnitudes, (edit words, slot) => {
    var next = 0
    proof if is_valid { draining_starts(slot.cells(words), before, first_key) }
    for start in 0..@sums.size by block_words {
      invariant if is_valid {
        0 <= next
          and next % slot.step() == 0
          and is_draining(slot.cells(words), slot.slot_at(next), @sums, before, first_key)
      }

      edit block = @sums[start..].first_items(block_words)
      var in_use = pieces.bits_where(block, sum => sum != 0)
      while in_use != 0 {
        invariant every k in 0..block_words {
          has_bit(in_use, k) == (k < block.size and block[k] != 0)
        }

        invariant every k in 0..@sums.size {
          @sums[k] == 0 or (k >= start and @sums[k] == before[k])
        }

        invariant every k in start + block.size..@sums.size { @sums[k] == before[k] }
        invariant if is_valid {
          0 <= next
            and next % slot.step() == 0
            and is_draining(slot.cells(words), slot.slot_at(next), @sums, before, first_key)
        }

        at = in_use.trailing_zeros()
        proof if is_valid {
          one_is_drained(
            slot.cells(words),
            slot.slot_at(next),
            @sums,
            before,
            first_key,
            start + at,
          )
        }

        value = replace(edit block[at], 0)
        slot.write(edit words, next, Cell { key: first_key | u64(start + at), value })
        next += slot.step()
        in_use = masks.clear_first_set_bit(in_use)
      }
    }

    proof if is_valid {
      draining_ends(slot.cells(words), slot.slot_at(next), @sums, before, first_key)
    }
  })
}

// Whether a range has a power of two of keys, and starts at a multiple of that.
spec fn is_range(first_key: u64, size: Int) -> Bool {
  1 <= size <= 1 << 56 and size & (size - 1) == 0 and first_key & u64(size - 1) == 0
}

proof fn key_has_position(first_key: u64, size: Int, at: Int) {
  require is_range(first_key, size), 0 <= at < size

  claim (first_key | u64(at)) ^ first_key == at and first_key | u64(at) <= first_key | u64(size - 1)
}

// Each sum is either still in its place or among the first `done` cells, and the others are vacant.
spec fn is_draining(cells: [Cell], done: Int, sums: [Int], before: [Int], first_key: u64) -> Bool {
  opaque

  0 <= done
    and done + sums.count(sum => sum != 0) == cells.size
    and (every at in 0..cells.size { (cells[at].value != 0) == (at < done) })
    and every key: u64 {
      figure_in(cells, key) + sum_in(sums, first_key, key) == sum_in(before, first_key, key)
    }
}

proof fn draining_starts(cells: [Cell], sums: [Int], first_key: u64) {
  require cells.size == sums.count(sum => sum != 0),
    every at in 0..cells.size { cells[at].value == 0 }

  claim is_draining(cells, 0, sums, sums, first_key)
}

proof fn one_is_drained(
  cells: [Cell],
  done: Int,
  sums: [Int],
  before: [Int],
  first_key: u64,
  at: Int,
) {
  require is_draining(cells, done, sums, before, first_key), is_range(first_key, sums.size)
  require 0 <= at < sums.size, sums[at] != 0, is_int(sums[at])

  spec cell = Cell { key: first_key | u64(at), value: sums[at] }

  claim 0 <= done < cells.size and cell.key <= first_key | u64(sums.size - 1)
  claim is_draining(
    cells.with_item_at(done, cell),
    done + 1,
    sums.with_item_at(at, 0),
    before,
    first_key,
  )

  key_has_position(first_key, sums.size, at)
  positions_differ(first_key, cell.key)
}

proof fn draining_ends(cells: [Cell], done: Int, sums: [Int], before: [Int], first_key: u64) {
  require is_draining(cells, done, sums, before, first_key), every sum in sums { sum == 0 }

  claim every key: u64 { figure_in(cells, key) == sum_in(before, first_key, key) }
  claim every cell in cells { cell.value != 0 }
}

proof fn positions_differ(first_key: u64, key: u64) {
  claim every other: u64 { (other ^ first_key == key ^ first_key) == (other == key) }
}
