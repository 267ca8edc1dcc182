// A table's cells: a hash map, and a short queue of amounts that are on their way into it.
//
// Adding to a large map would wait for memory every time. So an amount waits in the queue while its
// slot is fetched. Every call here that reads takes the queue into account.

import splitmix
import ./cell_map { CellMap, total_for }
import ./encoding { is_int, magnitude, word_bytes }
import ./heap
import ./pieces { Piece }

// When the queue is full, the older half goes into the map and the newer half's slots are fetched.
// Fetching many slots together lets the processor look up their pages together too.
const max_waiting = 32
const half = max_waiting / 2

// A smaller map is in the cache anyway.
const min_cells_for_waiting = 4096

// A full queue of amounts of this size can't overflow a figure of this size.
const max_magnitude_for_waiting: u64 = 1 << 56

// `scattered_pieces` reads the slots in runs of this many words. A run is long enough to be read at
// nearly the speed of one sweep, and short enough that its cells can't pile up far in another map.
// It has to be a power of two, as the number of words is, so that the runs cover them exactly.
const run_words = 128

type Waiting = Int where 0 <= it <= max_waiting

// The queue is the first `waiting` of `keys` and `amounts`.
pub type Store {
  map: CellMap,
  keys: [u64; max_waiting] = [0; max_waiting],
  amounts: [Int; max_waiting] = [0; max_waiting],
  waiting: Waiting = 0,
}
  claim every at in 0..@waiting { is_within(@amounts[at], 1) }
  // An amount only joins the queue while all figures are small, but half a queue may settle later.
  claim if @map.were_fills_right and @waiting > 0 {
    every key: u64 { is_within(@map.figure(key), 1 + half) }
  }

// Whether a number is no larger than this many amounts that may wait.
spec fn is_within(number: Int, amounts: Int) -> Bool {
  -amounts * max_magnitude_for_waiting <= number <= amounts * max_magnitude_for_waiting
}

// The condition of the map's proofs.
pub spec fn Store.were_fills_right(self) -> Bool { @map.were_fills_right }

// A key's figure, with all that's queued for it.
pub spec fn Store.figure(self, key: u64) -> Int { @figure_after(key, @waiting) }

// What the map will hold for a key once this many of the queued amounts have reached it.
pub spec fn Store.figure_after(self, key: u64, count: Int) -> Int {
  require 0 <= count <= max_waiting

  @map.figure(key) + total_for(key, @keys, @amounts, count)
}

pub spec fn Store.is_with_added(self, earlier: Store, key: u64, amount: Int) -> Bool {
  earlier.were_fills_right() and every each: u64 {
    @figure(each) == earlier.figure(each) + if each == key { amount } else { 0 }
  }
}

spec fn Store.has_figures_of(self, earlier: Store) -> Bool {
  earlier.were_fills_right() and every key: u64 { @figure(key) == earlier.figure(key) }
}

// No running total overflows as the queue reaches the map, when it would be too late to refuse.
pub proof fn queued_amounts_fit(store: Store, key: u64, count: Int) {
  require store.were_fills_right(), 1 <= count <= store.waiting

  claim is_int(store.figure_after(key, count))

  total_is_small(key, store.keys, store.amounts, count)
}

proof fn total_is_small(key: u64, keys: [u64], amounts: [Int], count: Int) {
  require 0 <= count <= keys.size, count <= amounts.size
  require every at in 0..count { is_within(amounts[at], 1) }

  claim is_within(total_for(key, keys, amounts, count), count)
}

// Two runs of the same amounts add the same to every key.
proof fn totals_match(
  keys: [u64],
  amounts: [Int],
  start: Int,
  other_keys: [u64],
  other_amounts: [Int],
  count: Int,
) {
  require 0 <= start, 0 <= count, start + count <= keys.size, start + count <= amounts.size
  require count <= other_keys.size, count <= other_amounts.size
  require every at in 0..count {
    other_keys[at] == keys[start + at] and other_amounts[at] == amounts[start + at]
  }

  decreases count

  claim every key: u64 {
    total_for(key, keys, amounts, start + count)
      == total_for(key, keys, amounts, start) + total_for(key, other_keys, other_amounts, count)
  }

  if count > 0 {
    totals_match(keys, amounts, start, other_keys, other_amounts, count - 1)
  }
}

// What the queue will do to one cell.
pub data Change { key: u64, before: Int, after: Int }

pub fn Change.growth(self) -> Int { cell_map.growth(@before, @after) }

pub fn Store.of(take map: CellMap) -> Store { Store { map } }

pub simd fn Store.size(self) -> Size {
  var size = Int(@map.size)
  @each_change(change => { size += change.growth() })
  size
}

pub fn Store.bytes(self) -> Int { @map.bytes() }

pub simd fn Store.get(self, key: u64) -> Int {
  claim if @were_fills_right() { result == @figure(key) }

  // The queue is searched first, since that doesn't have to wait for memory.
  var queued = 0
  for at in 0..@waiting {
    queued += if @keys[at] == key { @amounts[at] } else { 0 }
  }

  @map.value_of(key) + queued
}

pub simd fn Store.get_all(self, keys: [u64], edit values: [Int]) {
  require values.size == keys.size

  claim if @were_fills_right() {
    every at, key in keys { values[at] == @figure(key) }
  }

  @map.get_all(keys, edit values)
  for place in 0..@waiting {
    invariant if @were_fills_right() {
      every at, key in keys { values[at] == @figure_after(key, place) }
    }

    (queued_key, amount) = (@keys[place], @amounts[place])
    if keys.count(key => key == queued_key) == 0 { continue }
    for at, key in keys {
      invariant if @were_fills_right() {
        every n in 0..keys.size {
          values[n] == @figure_after(keys[n], if n < at { place + 1 } else { place })
        }
      }

      values[at] += if key == queued_key { amount } else { 0 }
    }
  }
}

// Whether the key's total would fit in an Int.
pub inline fn Store.can_add(self, key: u64, amount: Int) -> Bool {
  claim if @were_fills_right() { result == is_int(@figure(key) + amount) }

  proof total_is_small(key, @keys, @amounts, @waiting)
  @is_safe(amount) or @get(key).checked_add(amount) is not none
}

// Whether the amount would fit whatever it was added to, so that it can wait.
inline fn Store.is_safe(self, amount: Int) -> Bool {
  claim if result { is_within(amount, 1) }
  claim if result and @were_fills_right() {
    every key: u64 { is_within(@map.figure(key), 1) }
  }

  (@map.magnitudes | magnitude(amount)) < max_magnitude_for_waiting
}

// The total has to fit. `report` is given the keys that have gone into the map, which may be during
// a later call, and the growth that each made.
pub inline fn Store.add(edit self, key: u64, amount: Int, report: fn([u64], [Int])) {
  claim if @were_fills_right() { @is_with_added(old self, key, amount) }

  if not @is_safe(amount) or @map.size < min_cells_for_waiting {
    return @add_now(key, amount, report)
  }

  (@keys[@waiting], @amounts[@waiting]) = (key, amount)
  proof totals_match(old @keys, old @amounts, 0, @keys, @amounts, @waiting)
  @waiting += 1
  if @waiting == max_waiting { @settle_half(report) }
}

// This is `add` for an amount that may not wait. Those before it go first.
fn Store.add_now(edit self, key: u64, amount: Int, report: fn([u64], [Int])) {
  claim if @were_fills_right() { @is_with_added(old self, key, amount) }

  @settle(report)
  report([key], [@map.add(key, amount)])
  @map.shrink_if_sparse()
}

// Like `can_add`, for an amount that may not fit in an Int itself.
pub inline fn Store.can_add_i128(self, key: u64, amount: i128) -> Bool {
  claim if @were_fills_right() { result == is_int(@figure(key) + amount) }

  if Int.of(amount) is some(small) { return @can_add(key, small) }
  Int.of(amount + @get(key)) is not none
}

// Like `add`, for an amount that may not fit in an Int itself. The total has to.
pub inline fn Store.add_i128(edit self, key: u64, amount: i128, report: fn([u64], [Int])) {
  claim if @were_fills_right() { @is_with_added(old self, key, amount) }

  if Int.of(amount) is some(small) { return @add(key, small, report) }

  @settle(report)
  before = @map.get(key)
  after = Int(amount + before)
  @map.set(key, after)
  report([key], [cell_map.growth(before, after)])
  @map.shrink_if_sparse()
}

// Empties the queue.
pub inline fn Store.settle(edit self, report: fn([u64], [Int])) {
  claim @waiting == 0
  claim if @were_fills_right() { @has_figures_of(old self) }

  for at in 0..replace(edit @waiting, 0) {
    invariant if @were_fills_right() { @map.is_with_added(old @map, @keys, @amounts, at) }

    report(@keys[at..=at], [@map.add(@keys[at], @amounts[at])])
  }
}

fn Store.settle_half(edit self, report: fn([u64], [Int])) {
  proved require @waiting == max_waiting
  proved require if @were_fills_right() {
    every key: u64 { is_within(@map.figure(key), 1) }
  }

  claim if @were_fills_right() { @has_figures_of(old self) }

  var growths = [0; half]
  proof totals_match(@keys, @amounts, 0, @keys[..half], @amounts[..half], half)
  @map.add_all(@keys[..half], @amounts[..half], edit growths)
  @map.shrink_if_sparse()
  @map.prefetch_all(@keys[half..])
  report(@keys[..half], growths)
  for at in 0..half {
    (@keys[at], @amounts[at]) = (@keys[half + at], @amounts[half + at])
  }

  proof totals_match(old @keys, old @amounts, half, @keys, @amounts, half)
  @waiting = half
}

// Returns the changes that haven't been reported yet, one for each key.
pub simd fn Store.changes(self) -> List<Change> {
  var changes = List<Change>()
  @each_change(change => changes.push(change))
  changes
}

inline fn Store.each_change(self, visit: fn(Change)) {
  for at, key in @keys[..@waiting] {
    // This has a bit for each place in the queue with the same key. The first one speaks for all.
    var same: u32 = 0
    for k in 0..max_waiting {
      same |= if @keys[k] == key { u32(1) << k } else { 0 }
    }

    if same.trailing_zeros() < at { continue }

    before = @map.value_of(key)
    var after = before
    while same.trailing_zeros() < @waiting {
      after += @amounts[same.trailing_zeros()]
      same &= same - 1
    }

    visit(Change { key, before, after })
  }
}

// The cells as they'll be once the queue is empty: those in the map apart from the stale ones,
// which are given by their positions in order, and the fresh ones, which are wide.
pub type Snapshot { slots: Piece, stale: List<Int>, fresh: List<u64> }

pub fn Store.snapshot(self) -> Snapshot {
  var stale = List<Int>(), fresh = List<u64>()
  for change in @changes() {
    if change.before != 0 { stale.push(@map.position_of(change.key)) }
    fresh.extend([change.key, u64.wrap(change.after)])
  }

  Snapshot { slots: @map.slots(), stale: stale.sorted(), fresh }
}

pub fn Snapshot.bytes(self) -> Int {
  heap.grown_list(@stale.size, word_bytes) + heap.grown_list(@fresh.size, word_bytes)
}

pub fn Snapshot.pieces(self) -> List<Piece> {
  var all = [Piece { words: @fresh, encoding: encoding.wide }].list()
  @add_pieces(0, @slots.words.size, edit all)
  all
}

fn Snapshot.add_pieces(self, start: Int, end: Int, edit all: List<Piece>) {
  from self

  var next = start
  for position in @stale {
    if start <= position < end {
      all.push(Piece { ..@slots, words: @slots.words[next..position] })
      next = position + @slots.encoding.step()
    }
  }

  all.push(Piece { ..@slots, words: @slots.words[next..end] })
}

// Like `pieces`, in an order that's safe for filling another map with the same seed.
pub fn Snapshot.scattered_pieces(self) -> List<Piece> {
  // An odd stride reaches every run, and one near the golden ratio spreads its visits evenly.
  size = min(run_words, @slots.words.size)
  runs = @slots.words.size / size
  stride = Int(splitmix.increment.mul_high(u64(runs))) | 1
  var all = [Piece { words: @fresh, encoding: encoding.wide }].list(), run = 0
  for _ in 0..runs {
    @add_pieces(run * size, (run + 1) * size, edit all)
    run = (run + stride) & (runs - 1)
  }

  all
}
