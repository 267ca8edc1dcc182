// A flat hash map from packed coordinates to integers, with open addressing and linear probing.
//
// A value of zero marks a vacant slot, so a zero can't be stored. Removing a cell moves later ones
// back into its place, and so leaves no tombstone.

import splitmix

pub data Cell { key: u64, value: Int }

pub const cell_bytes = 16

const vacant = Cell { key: 0, value: 0 }
const min_slots = 4
const lookahead = 16

pub type CellMap {
  // The number of slots is a power of two, and at most three quarters of them are in use.
  pub readonly slots: List<Cell>,
  pub readonly size: Size,

  // Cells that arrive in the order of their hashes pile up in one place, which takes quadratic
  // time. So a map that's filled from another one's slots needs a different seed.
  pub readonly seed: u64,

  // The most that it has held at once. While it resizes, that's both the old slots and the new.
  pub readonly peak_bytes: Int,
}

pub fn CellMap.new(seed: u64, room_for: Size = 0) -> CellMap {
  slot_count = slots_for(room_for)
  CellMap {
    slots: List.filled(slot_count, vacant),
    size: 0,
    seed,
    peak_bytes: slot_count * cell_bytes,
  }
}

// Returns the fewest slots that can hold this many cells.
pub fn slots_for(cells: Size) -> Int {
  var slots = min_slots
  while is_crowded(cells, slots) { slots *= 2 }
  slots
}

fn is_crowded(cells: Int, slots: Int) -> Bool { cells * 4 > slots * 3 }

pub fn CellMap.bytes(self) -> Int { @slots.size * cell_bytes }

// Returns zero for a key that isn't stored.
pub fn CellMap.get(self, key: u64) -> Int { @slots[@position(key)].value }

// A loop that looks up each item's key calls this on each pass, to start loading the slots of later
// items. Keeping a fixed distance ahead is faster than prefetching a whole batch at once.
pub inline fn CellMap.prefetch_ahead<T: Any>(self, items: [T], at: Int, key_of: fn(T) -> u64) {
  if at == 0 {
    for item in items.first_items(lookahead) { @prefetch(key_of(item)) }
  }

  if items.get(at + lookahead) is some(later) { @prefetch(key_of(later)) }
}

// Storing a zero removes the cell.
pub fn CellMap.set(edit self, key: u64, value: Int) { @update(key, _ => value) }

// Replaces a key's value, which is zero if it isn't stored, with what `change` makes of it.
pub inline fn CellMap.update(edit self, key: u64, change: fn(Int) -> Int) {
  at = @position(key)
  before = @slots[at].value
  value = change(before)
  if value == 0 {
    if before != 0 { @vacate(at) }
    return
  }

  @slots[at] = Cell { key, value }
  @size += Int(before == 0)
  if is_crowded(@size, @slots.size) { @resize(@slots.size * 2) }
}

// Replaces each stored value with another that isn't zero.
pub fn CellMap.replace_values(edit self, change: fn(Int) -> Int) {
  for edit cell in @slots {
    if cell.value != 0 { cell.value = change(cell.value) }
  }
}

// Gives back all the slots that the cells don't need.
pub fn CellMap.shrink_to_fit(edit self) {
  needed = slots_for(@size)
  if needed < @slots.size { @resize(needed) }
}

// Gives back slots once seven eighths are vacant. That's rare enough to call after every change.
pub fn CellMap.shrink_if_sparse(edit self) {
  if @size * 8 <= @slots.size { @shrink_to_fit() }
}

// Visits every cell, in an order that's safe for filling another map with the same seed.
pub fn CellMap.each<E>(self, visit: fn(Cell) fails E) fails E {
  // An odd stride reaches every slot, and one near the golden ratio spreads its visits evenly.
  stride = Int(splitmix.increment.mul_high(u64(@slots.size))) | 1
  mask = @slots.size - 1
  var at = 0
  for _ in 0..@slots.size {
    @slots.prefetch((at + lookahead * stride) & mask)
    if @slots[at].value != 0 { visit(@slots[at]) }
    at = (at + stride) & mask
  }
}

// The high bits of the hash choose the slot, so that resizing reads and writes in order.
inline fn CellMap.home(self, key: u64) -> Int {
  Int(splitmix.mix(key +% @seed).mul_high(u64(@slots.size)))
}

// A probe often runs on into the next cache line, so that's loaded too.
inline fn CellMap.prefetch(self, key: u64) {
  at = @home(key)
  @slots.prefetch(at)
  @slots.prefetch(at + 3)
}

// Returns the slot that holds the key, or else the vacant one where it belongs.
inline fn CellMap.position(self, key: u64) -> Int {
  var at = @home(key)
  while (@slots[at].value != 0) & (@slots[at].key != key) { at = (at + 1) & (@slots.size - 1) }
  at
}

fn CellMap.vacate(edit self, position: Int) {
  mask = @slots.size - 1
  var gap = position, at = (position + 1) & mask
  while @slots[at].value != 0 {
    // A cell can move back into the gap unless that would put it before its home.
    if ((at - @home(@slots[at].key)) & mask) >= ((at - gap) & mask) {
      @slots[gap] = @slots[at]
      gap = at
    }

    at = (at + 1) & mask
  }

  @slots[gap] = vacant
  @size -= 1
}

fn CellMap.resize(edit self, slot_count: Int) {
  @peak_bytes = max(@peak_bytes, @bytes() + slot_count * cell_bytes)
  old_slots = replace(edit @slots, List.filled(slot_count, vacant))
  for cell in old_slots {
    if cell.value != 0 { @slots[@position(cell.key)] = cell }
  }
}
