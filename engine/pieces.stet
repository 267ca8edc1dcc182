// Reads runs of encoded cells in batches, with their keys and values in separate arrays.

import masks
import ./encoding { Encoding }

// A batch is small enough to stay in the fastest cache, and large enough for its misses to overlap.
pub const batch_size = 512

// Slots are tested this many words at a time, with a bit for each.
pub const block_words = 64

// Work is shared among lanes, which run in parallel. How many there are depends only on the amount
// of work, so a step's record of its memory is the same on every machine.
const max_lanes = 16
const min_work_per_lane = 1 << 15

// Some slots, which may be vacant unless it says that it's full.
pub data Piece { words: [u64], encoding: Encoding, is_full: Bool = false }

pub fn word_count(pieces: [Piece]) -> Int { pieces.sum(piece => Int(piece.words.size)) }

pub fn lanes_for(work: Int) -> Int { (work / min_work_per_lane).clamp(1, max_lanes) }

// Cuts the pieces into at most this many shares of about equal size, and at least one.
pub fn share_out(pieces: [Piece], count: Int) -> List<List<Piece>> {
  // A share has an even number of words, so that no wide cell is cut in two.
  share_size = word_count(pieces).ceil_div(count).round_up(2)
  var shares = [List<Piece>()].list(), room = share_size
  for piece in pieces {
    var rest = piece.words
    while not rest.is_empty() {
      if room <= 0 {
        shares.push([])
        room = share_size
      }

      words = rest.first_items(room.round_up(2))
      shares[shares.size - 1].push(Piece { ..piece, words })
      rest = rest[words.size..]
      room -= words.size
    }
  }

  shares
}

// Calls `visit` with the keys and values of the cells, in order, at most `batch_size` at a time.
pub inline fn each_batch<E>(pieces: [Piece], visit: fn(edit [u64], edit [Int]) fails E) fails E {
  each_picked(pieces, Pick {}, visit)
}

// Picks the cells whose keys have these bits under this mask.
pub data Pick { mask: u64 = 0, bits: u64 = 0 }

// Like each_batch, for the cells that are picked.
pub inline fn each_picked<E>(pieces: [Piece], pick: Pick, visit: fn(edit [u64], edit [Int]) fails E)
    fails E {
  var keys = [u64(0); batch_size], values = [0; batch_size], count = 0
  for at, piece in pieces {
    if pieces.get(at + 2) is some(later) { later.prefetch() }
    var start = 0
    while start < piece.words.size {
      (start, count) = piece.extract(pick, start, edit keys, edit values, count)
      if count > batch_size - block_words {
        visit(edit keys[..count], edit values[..count])
        count = 0
      }
    }
  }

  if count > 0 { visit(edit keys[..count], edit values[..count]) }
}

// Adds cells to a batch until it's nearly full. Returns the next word to read, and the new count.
simd fn Piece.extract(
  self,
  pick: Pick,
  first_word: Int,
  edit keys: [u64; batch_size],
  edit values: [Int; batch_size],
  first_count: Int,
) -> (Int, Int) {
  var start = first_word, count = first_count
  if @is_full and pick.mask == 0 {
    words = @words[start..].first_items((batch_size - count) << @encoding.extra)
    end = count + (words.size >> @encoding.extra)
    decode(words, @encoding, edit keys[count..end], edit values[count..end])
    return (start + words.size, end)
  }

  // A narrow word has its value where the top of a field may be.
  mask = @encoding.key(pick.mask)
  while start < @words.size and count <= batch_size - block_words {
    block = @words[start..].first_items(block_words)
    for line in 0..8 { @words.prefetch(start + 4 * block_words + 8 * line) }

    // A branch on whether each slot is vacant would be mispredicted half the time.
    var in_use = bits_where(block, word => word != 0)

    // A wide slot is in use if its second word isn't zero. That bit is moved to its first word,
    // where the cell is read from, and the mask keeps just those even bits.
    if @encoding.extra == 1 { in_use = (in_use >> 1) & 0x5555_5555_5555_5555 }
    if pick.mask != 0 {
      in_use &= bits_where(block, word => (word & mask) == pick.bits)
    }

    while in_use != 0 {
      cell = @encoding.read(block, in_use.trailing_zeros())
      keys[count] = cell.key
      values[count] = cell.value
      count += 1
      in_use = masks.clear_first_set_bit(in_use)
    }

    start += block.size
  }

  (start, count)
}

inline fn decode(words: [u64], slot: Encoding, edit keys: [u64], edit values: [Int]) {
  require values.size == keys.size, words.size == keys.size << slot.extra

  if slot.extra == 0 {
    for at, word in words { (keys[at], values[at]) = (slot.key(word), slot.value(word)) }
  } else {
    for at in 0..keys.size {
      (keys[at], values[at]) = (words[2 * at], Int.wrap(words[2 * at + 1]))
    }
  }
}

// Starts loading a short piece, or the beginning of a long one.
inline fn Piece.prefetch(self) {
  for at in 0..min(@words.size, 2 * block_words) by 8 { @words.prefetch(at) }
}

pub inline fn bits_where<T: Plain>(block: [T], test: fn(T) -> Bool) -> u64 {
  require block.size <= block_words

  claim every at in 0..block_words { has_bit(result, at) == (at < block.size and test(block[at])) }

  if block.size == block_words {
    var all: u64 = 0
    for line in 0..8 {
      invariant every at in 0..block_words {
        has_bit(all, at) == (at < 8 * line and test(block[at]))
      }

      var eight: u32 = 0
      for k in 0..8 {
        invariant every at in 0..32 {
          has_bit32(eight, at) == (at < k and test(block[8 * line + at]))
        }

        eight |= if test(block[8 * line + k]) { u32(1) << k } else { 0 }
      }

      all |= u64(eight) << (8 * line)
    }

    return all
  }

  var bits: u64 = 0
  for at, word in block { bits |= u64(test(word)) << at }
  bits
}

// Calls `visit` with the key and value of each cell, in order.
pub inline fn each_cell<E>(pieces: [Piece], visit: fn(u64, Int) fails E) fails E {
  each_batch(pieces, (edit keys, edit values) => {
    for at, key in keys { visit(key, values[at]) }
  })
}
