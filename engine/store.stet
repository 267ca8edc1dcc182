// A table's cells: a hash map, and a short queue of amounts that are on their way into it.
//
// Adding to a large map would wait for memory every time. So an amount waits in the queue while its
// slot is fetched. Every call here that reads takes the queue into account.

import splitmix
import ./cell_map { CellMap }
import ./encoding { Cell, magnitude }
import ./pieces { Piece }

const max_waiting = 32
const settled_together = 16

// A smaller map is in the cache anyway.
const min_cells_for_waiting = 4096

// A full queue of amounts of this size can't overflow a figure of this size.
const max_magnitude_for_waiting: u64 = 1 << 56

const run_words = 128

pub type Store { map: CellMap, waiting: List<Cell> = [] }

// What the queue will do to one cell.
pub data Change { key: u64, before: Int, after: Int }

// Returns 1 for a cell that's filled, -1 for one that's emptied, and otherwise 0.
pub inline fn Change.growth(self) -> Int { Int(@after != 0) - Int(@before != 0) }

pub fn Store.of(take map: CellMap) -> Store { Store { map } }

pub fn Store.size(self) -> Size { @map.size + @changes().sum(change => change.growth()) }

pub fn Store.bytes(self) -> Int { @map.bytes() }

pub simd fn Store.get(self, key: u64) -> Int {
  // The queue is searched first, since that doesn't have to wait for memory.
  var waiting = 0
  for cell in @waiting {
    waiting += if cell.key == key { cell.value } else { 0 }
  }

  @map.get(key) + waiting
}

pub simd fn Store.get_all(self, keys: [u64], edit values: [Int]) {
  require values.size == keys.size

  @map.get_all(keys, edit values)
  for cell in @waiting {
    for at, key in keys {
      values[at] += if key == cell.key { cell.value } else { 0 }
    }
  }
}

// Returns false, and changes nothing, if the total doesn't fit. `report` is told of each change
// when it's made in the map, which may be during a later call.
pub inline fn Store.add(edit self, key: u64, amount: Int, report: fn([Change])) -> Bool {
  is_safe = (@map.magnitudes | magnitude(amount)) < max_magnitude_for_waiting
  if not is_safe and @get(key).checked_add(amount) is none { return false }

  @map.prefetch(key)
  @waiting.push(Cell { key, value: amount })
  can_wait = is_safe and @map.size >= min_cells_for_waiting
  if not can_wait or @waiting.size == max_waiting { @settle(can_wait, report) }
  true
}

// Moves the oldest amounts into the map, or all of them if none can wait.
pub simd fn Store.settle(edit self, can_wait: Bool, report: fn([Change])) {
  var changes = [Change { key: 0, before: 0, after: 0 }; max_waiting]
  count = if can_wait { settled_together } else { @waiting.size }
  for at, cell in @waiting[..count] {
    @map.update(cell.key, before => {
      changes[at] = Change { key: cell.key, before, after: before + cell.value }
      before + cell.value
    })
  }

  @waiting.remove_range(0, count)
  @map.shrink_if_sparse()
  report(changes[..count])
}

// Returns the changes that haven't been reported yet, one for each key.
pub fn Store.changes(self) -> List<Change> {
  var changes = List<Change>()
  for cell in @waiting {
    if edit changes.first_where(change => change.key == cell.key) is some(earlier) {
      earlier.after += cell.value
    } else {
      before = @map.get(cell.key)
      changes.push(Change { key: cell.key, before, after: before + cell.value })
    }
  }

  changes
}

// The cells as they'll be once the queue is empty: those in the map apart from the stale ones,
// which are given by their positions in order, and the fresh ones, which are wide.
pub type Snapshot { slots: Piece, stale: List<Int>, fresh: List<u64> }

pub fn Store.snapshot(self) -> Snapshot {
  var stale = List<Int>(), fresh = List<u64>()
  for change in @changes() {
    if change.before != 0 { stale.push(@map.position_of(change.key)) }
    fresh.extend([change.key, u64.wrap(change.after)])
  }

  Snapshot { slots: @map.slots(), stale: stale.sorted(), fresh }
}

pub fn Snapshot.pieces(self) -> List<Piece> {
  var all = [Piece { words: @fresh, encoding: encoding.wide }].list()
  @add_pieces(0, @slots.words.size, edit all)
  all
}

fn Snapshot.add_pieces(self, start: Int, end: Int, edit all: List<Piece>) {
  from self

  var next = start
  for position in @stale {
    if start <= position < end {
      all.push(Piece { ..@slots, words: @slots.words[next..position] })
      next = position + @slots.encoding.step()
    }
  }

  all.push(Piece { ..@slots, words: @slots.words[next..end] })
}

// Like `pieces`, in an order that's safe for filling another map with the same seed.
pub fn Snapshot.scattered_pieces(self) -> List<Piece> {
  // An odd stride reaches every run, and one near the golden ratio spreads its visits evenly.
  size = min(run_words, @slots.words.size)
  runs = @slots.words.size / size
  stride = Int(splitmix.increment.mul_high(u64(runs))) | 1
  var all = [Piece { words: @fresh, encoding: encoding.wide }].list(), run = 0
  for _ in 0..runs {
    @add_pieces(run * size, (run + 1) * size, edit all)
    run = (run + stride) & (runs - 1)
  }

  all
}
