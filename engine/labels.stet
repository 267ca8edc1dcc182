// The labels of one dimension, numbered in the order that they were added.
//
// Loading a table is mostly looking up labels, and a branch on a label's length can't be predicted.
// So a label is hashed and compared by its stamp, which has a fixed size.

import splitmix
import ./heap

const max_short_size = 20
const lookahead = 24

// Two short labels have the same stamp only if they're equal. A longer one's stamp is a digest.
data Stamp { first: u64, second: u64, third: u64 }

data Slot { stamp: Stamp, number: Int }

pub const stamp_bytes = 24
const slot_bytes = stamp_bytes + 8

// No label has this stamp, since the low half of `third` is at most 21.
const vacant = Slot { stamp: Stamp { first: 0, second: 0, third: u64.max_value() }, number: -1 }

pub type Labels {
  pub readonly texts: List<Text> = [],

  // A hash table with linear probing. Its size is a power of two.
  slots: List<Slot> = [vacant],

  text_bytes: Int = 0,
}
  claim @text_bytes == @texts.sum(text => heap.block(text.size))

pub fn Labels.new() -> Labels { Labels {} }

// The labels have to be different. No more are expected, so few slots are left vacant.
pub fn Labels.of(texts: [Str]) -> Labels {
  var labels = Labels {
    texts: texts.map(text => "{text}"),
    slots: List.filled(fewest_slots(texts.size), vacant),
    text_bytes: texts.sum(text => heap.block(text.size)),
  }

  for number, text in texts { labels.enter(Slot { stamp: stamp_of(text), number }) }
  labels
}

pub fn Labels.count(self) -> Size { @texts.size }

// Returns a cautious count of its memory. That allows for the old slots, which are half as many as
// the new and are held with them while it grows.
pub fn Labels.bytes(self) -> Int {
  @text_bytes
    + heap.grown_list(@texts.size, heap.handle_bytes)
    + heap.list(@slots.size + @slots.size.ceil_div(2), slot_bytes)
}

// Returns a label's number.
pub fn Labels.find(self, label: Str) -> Int? { @find_stamped(label, stamp_of(label)) }

// Like `find` for each text, and faster when the slots aren't in a cache.
pub fn Labels.find_all(self, texts: [Text]) -> List<Int?> {
  stamps = texts.map(text => stamp_of(text))
  List.filled_by(texts.size, at => {
    if stamps.get(at + lookahead) is some(later) { @slots.prefetch(@home(later)) }
    @find_stamped(texts[at], stamps[at])
  })
}

inline fn Labels.find_stamped(self, label: Str, stamp: Stamp) -> Int? {
  @search(stamp, number => label.size <= max_short_size or @texts[number] == label)
}

// Like `find`, with no call to slow a loop down, but returns none for any label that isn't short.
pub inline fn Labels.find_short(self, label: Str) -> Int? {
  if label.size > max_short_size { return none }
  @search(short_stamp(label), _ => true)
}

inline fn Labels.search(self, stamp: Stamp, is_it: fn(Int) -> Bool) -> Int? {
  var at = @home(stamp)
  loop {
    Slot { stamp: other, number } = @slots[at]
    difference =
      (stamp.first ^ other.first) | (stamp.second ^ other.second) | (stamp.third ^ other.third)
    if difference == 0 and is_it(number) { return number }
    if number == vacant.number { return none }
    at = (at + 1) & (@slots.size - 1)
  }
}

// Gives the next number to a label, which has to be new.
pub fn Labels.push(edit self, label: Str) {
  @texts.push(label)
  @text_bytes += heap.block(label.size)
  needed = slots_for(@texts.size)
  if needed > @slots.size {
    for slot in replace(edit @slots, List.filled(needed, vacant)) {
      if slot.number != vacant.number { @enter(slot) }
    }
  }

  @enter(Slot { stamp: stamp_of(label), number: @texts.size - 1 })
}

fn Labels.enter(edit self, slot: Slot) {
  var at = @home(slot.stamp)
  while @slots[at].number != vacant.number { at = (at + 1) & (@slots.size - 1) }
  @slots[at] = slot
}

// While the slots fit in a cache they're kept mostly vacant, so that the first probe seldom misses.
fn slots_for(label_count: Size) -> Int {
  if label_count <= 4 { return 16 }  // A tiny table isn't worth growing for.
  max(1 << min(16 * label_count, 1 << 13).bit_width(), fewest_slots(label_count))
}

fn fewest_slots(label_count: Size) -> Int { 1 << (label_count + label_count / 3).bit_width() }

// A sum of multiples of the words wouldn't do. Numbered codes would step evenly through the slots,
// and for some layouts the steps nearly coincide, so that the codes pile up.
inline fn Labels.home(self, stamp: Stamp) -> Int {
  hash = folded_product(stamp.first ^ 0x9e37_79b9_7f4a_7c15, stamp.second ^ 0xbf58_476d_1ce4_e5b9)
    ^ folded_product(stamp.third, 0x94d0_49bb_1331_11eb)
  Int((hash *% 0x9e37_79b9_7f4a_7c15).mul_high(u64(@slots.size)))
}

// Combines both halves of the full product, so that a factor's high bits reach the low ones too.
inline fn folded_product(a: u64, b: u64) -> u64 { (a *% b) ^ a.mul_high(b) }

fn stamp_of(bytes: [u8]) -> Stamp {
  if bytes.size <= max_short_size { return short_stamp(bytes) }

  var digest: u64 = 0
  for at in 0..bytes.size - 8 by 8 { digest = splitmix.mix(digest ^ bytes.load_le64(at)) }
  Stamp { first: digest, second: bytes.load_le64(bytes.size - 8), third: max_short_size + 1 }
}

inline fn short_stamp(bytes: [u8]) -> Stamp {
  require bytes.size <= max_short_size

  if bytes.size < 4 {
    return Stamp { first: bytes.load_le64_padded(), second: 0, third: u64(bytes.size) }
  }

  // Five evenly spaced reads of four bytes overlap, and leave no byte out.
  last = bytes.size - 4
  Stamp {
    first: pair(bytes.load_le32(0), bytes.load_le32(last >> 2)),
    second: pair(bytes.load_le32(last >> 1), bytes.load_le32((3 * last) >> 2)),
    third: pair(u32(bytes.size), bytes.load_le32(last)),
  }
}

inline fn pair(low: u32, high: u32) -> u64 {
  claim result == low + high * (1 << 32)

  u64(low) | (u64(high) << 32)
}

// A short label is never compared byte by byte, so no other label may have its stamp.
pub proof fn short_stamps_differ(short: [u8], other: [u8]) {
  require short.size <= max_short_size, stamp_of(short) == stamp_of(other)

  claim short == other

  prove other.size == short.size

  last = short.size - 4

  // The five reads cover every byte between them.
  if short.size >= 4 {
    same_four_bytes(short, other, 0)
    same_four_bytes(short, other, last >> 2)
    same_four_bytes(short, other, last >> 1)
    same_four_bytes(short, other, (3 * last) >> 2)
    same_four_bytes(short, other, last)
  }
}

proof fn same_four_bytes(a: [u8], b: [u8], at: Int) {
  require 0 <= at, at + 4 <= a.size, a.size == b.size, a.load_le32(at) == b.load_le32(at)

  claim every n in at..at + 4 { a[n] == b[n] }
}
