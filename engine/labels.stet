// The labels of one dimension, numbered in the order that they were added.
//
// Loading a table is mostly looking up labels, and a branch on a label's length can't be predicted.
// So a label is hashed and compared by its stamp, which has a fixed size.

import splitmix

const max_short_size = 20
const vacant = -1

// Two short labels have the same stamp only if they're equal. A longer one's stamp is a digest.
data Stamp { first: u64, second: u64, third: u64 }

pub type Labels {
  pub readonly texts: List<Text> = [],
  stamps: List<Stamp> = [],

  // A hash table of the labels' numbers, with linear probing. Its size is a power of two.
  index: List<Int> = [vacant],
}

pub fn Labels.new() -> Labels { Labels {} }

// The labels have to be different.
pub fn Labels.of(texts: [Str]) -> Labels {
  var labels = Labels { index: List.filled(index_size(texts.size), vacant) }
  for text in texts { labels.push(text) }
  labels
}

pub fn Labels.count(self) -> Size { @texts.size }

// Returns a label's number.
pub inline fn Labels.find(self, label: Str) -> Int? {
  stamp = stamp_of(label)
  var at = @home(stamp)
  loop {
    number = @index[at]
    other = try @stamps.get(number)
    difference =
      (stamp.first ^ other.first) | (stamp.second ^ other.second) | (stamp.third ^ other.third)
    if difference == 0 and (label.size <= max_short_size or @texts[number] == label) {
      return number
    }

    at = (at + 1) & (@index.size - 1)
  }
}

// Gives the next number to a label, which has to be new.
pub fn Labels.push(edit self, label: Str) {
  @texts.push(label)
  @stamps.push(stamp_of(label))
  needed = index_size(@texts.size)
  if needed > @index.size {
    @index = List.filled(needed, vacant)
    for number in 0..@stamps.size - 1 { @enter(number) }
  }

  @enter(@stamps.size - 1)
}

fn Labels.enter(edit self, number: Int) {
  var at = @home(@stamps[number])
  while @index[at] != vacant { at = (at + 1) & (@index.size - 1) }
  @index[at] = number
}

// While the index fits in a cache it's kept nearly empty, so that the first probe seldom misses.
fn index_size(label_count: Size) -> Int {
  1 << max(min(8 * label_count, 1 << 15), 2 * label_count).bit_width()
}

inline fn Labels.home(self, stamp: Stamp) -> Int {
  hash = stamp.first *% 0x9e37_79b9_7f4a_7c15
    +% stamp.second *% 0xbf58_476d_1ce4_e5b9
    +% stamp.third *% 0x94d0_49bb_1331_11eb
  Int(hash.mul_high(u64(@index.size)))
}

inline fn stamp_of(bytes: [u8]) -> Stamp {
  if not 4 <= bytes.size <= max_short_size { return unusual_stamp(bytes) }

  // Five evenly spaced reads of four bytes overlap, and leave no byte out.
  last = bytes.size - 4
  Stamp {
    first: pair(bytes.load_le32(0), bytes.load_le32(last >> 2)),
    second: pair(bytes.load_le32(last >> 1), bytes.load_le32((3 * last) >> 2)),
    third: pair(u32(bytes.size), bytes.load_le32(last)),
  }
}

inline fn pair(low: u32, high: u32) -> u64 { u64(low) | (u64(high) << 32) }

fn unusual_stamp(bytes: [u8]) -> Stamp {
  var digest = bytes.load_le64_padded()
  if bytes.size > max_short_size {
    for at in 8..bytes.size - 8 by 8 { digest = splitmix.mix(digest) ^ bytes.load_le64(at) }
    digest = splitmix.mix(digest) ^ bytes.load_le64(bytes.size - 8)
  }

  Stamp { first: digest, second: 0, third: u64(min(bytes.size, max_short_size + 1)) }
}
