// A flat hash map from packed coordinates to integers, with open addressing and linear probing.
//
// A value of zero marks a vacant slot, so a zero can't be stored. Removing a cell moves later ones
// back into its place, and so leaves no tombstone. A slot is one word for as long as every key and
// value can share one, and otherwise two. Positions are counted in words.

part probing

import parallel
import ./blocks { Block }
import ./encoding { Cell, Encoding, Extra, figure_in, magnitude, word_bytes }
import ./grouping
import ./pieces { Piece, batch_size }

// A probe starts at the beginning of a cache line, and tests all of its slots at once.
const line_bits = 3
const line_words = 1 << line_bits

// A large map is filled in parts that fit in one core's cache.
const part_words = 1 << 15
const lookahead = 48

pub type CellMap {
  // The number of words is a power of two, and at most three quarters of them are in use.
  pub readonly words: List<u64>,
  pub readonly encoding: Encoding,
  pub readonly size: Size,

  // The `|` of the magnitudes of all the values that it has held.
  pub readonly magnitudes: u64 = 0,

  // Cells that arrive in the order of their hashes pile up in one place, which takes quadratic
  // time. So a map that's filled from another one's slots needs a different seed.
  pub readonly seed: u64,

  // The most that it has held at once. While it resizes, that's both the old slots and the new.
  pub readonly peak_bytes: Int,

  // `fill` is only tested, so the proofs stop there. This is true for as long as each fill has left
  // the map sound, and each resize has kept its figures. It never turns true again after a resize
  // that didn't, so a claim that's conditional on it covers the whole of a call.
  pub readonly were_fills_right: ProofOnly<Bool>,
}
  claim if @were_fills_right { is_sound(@words, @encoding, @seed, @size, @magnitudes) }

// No key has two slots, and a probe can find each of them. A slot is either in use, and counted in
// `size`, or all zeros. `magnitudes` is a limit on every figure.
spec fn is_sound(words: [u64], slot: Encoding, seed: u64, size: Int, magnitudes: u64) -> Bool {
  cells = slot.cells(words)
  Probing { seed, word_count: words.size, slot }.is_sound(cells)
    and size == slots_in_use(cells)
    and every key: u64 { -1 - magnitudes <= figure_in(cells, key) <= magnitudes }
}

// What the slots hold for a key, however they're arranged.
pub spec fn CellMap.figure(self, key: u64) -> Int { figure_in(@encoding.cells(@words), key) }

// Whether this is the earlier map with one figure set. A zero takes no slot.
spec fn CellMap.is_with(self, earlier: CellMap, key: u64, value: Int) -> Bool {
  earlier.were_fills_right
    and @size == earlier.size + Int(value != 0) - Int(earlier.figure(key) != 0)
    and every each: u64 {
      @figure(each) == if each == key { value } else { earlier.figure(each) }
    }
}

pub spec fn CellMap.has_figures_of(self, earlier: CellMap) -> Bool {
  earlier.were_fills_right
    and @size == earlier.size
    and every key: u64 { @figure(key) == earlier.figure(key) }
}

// The sum of a key's amounts among the first `count`.
pub spec fn total_for(key: u64, keys: [u64], amounts: [Int], count: Int) -> Int {
  require 0 <= count <= keys.size, count <= amounts.size
  decreases count

  if count == 0 { return 0 }
  total_for(key, keys, amounts, count - 1)
    + if keys[count - 1] == key { amounts[count - 1] } else { 0 }
}

pub spec fn CellMap.is_with_added(
  self,
  earlier: CellMap,
  keys: [u64],
  amounts: [Int],
  count: Int,
) -> Bool {
  require 0 <= count <= keys.size, count <= amounts.size

  earlier.were_fills_right and every key: u64 {
    @figure(key) == earlier.figure(key) + total_for(key, keys, amounts, count)
  }
}

// Whether each of the first growths says if its amount filled a cell or emptied one.
spec fn are_growths(
  cells: [Cell],
  keys: [u64],
  amounts: [Int],
  growths: [Int],
  count: Int,
) -> Bool {
  require 0 <= count <= keys.size, count <= amounts.size, count <= growths.size

  every at in 0..count {
    before = figure_in(cells, keys[at]) + total_for(keys[at], keys, amounts, at)
    growths[at] == Int(before + amounts[at] != 0) - Int(before != 0)
  }
}

pub fn CellMap.new(
  seed: u64,
  room_for: Size = 0,
  start_with: Encoding = encoding.smallest,
) -> CellMap {
  claim result.were_fills_right and result.size == 0
  claim every key: u64 { result.figure(key) == 0 }

  word_count = words_for(room_for, start_with)
  CellMap {
    words: List.filled(word_count, u64(0)),
    encoding: start_with,
    size: 0,
    seed,
    peak_bytes: word_count * word_bytes,
    were_fills_right: proof_only(true),
  }
}

// Returns a map of cells whose keys are all different. Its peak counts them too.
pub fn CellMap.of(take cells: List<Block>) -> CellMap {
  var keys: u64 = 0, magnitudes: u64 = 0
  for block in cells {
    keys |= block.keys
    magnitudes |= block.magnitudes
  }

  size = cells.sum(block => block.size())
  given_bytes = cells.sum(block => block.bytes())
  slot = encoding.fitting(keys, magnitudes)
  word_count = words_for(size, slot)
  parts = part_count(word_count)
  var map = CellMap {
    words: [],
    encoding: slot,
    size,
    magnitudes,
    seed: 0,
    peak_bytes: 0,
    were_fills_right: proof_only(false),
  }

  if parts == 1 {
    map.fill(word_count, _ => blocks.pieces_of(cells))
    map.peak_bytes = given_bytes + map.bytes()
    map.were_fills_right = proof_only(is_sound(map.words, slot, 0, size, magnitudes))
    return map
  }

  part_bits = (word_count / parts).trailing_zeros()
  grouped = grouping.group(
    blocks.pieces_of(cells),
    pieces.Pick {},
    size,
    parts,
    (edit batch, edit _, edit groups) => {
      find_parts(batch, word_count, part_bits, edit groups)
      batch.size
    },
  )

  _ = take cells  // They're freed before the slots are made.
  map.fill(word_count, number => grouped.pieces(number))
  map.peak_bytes = grouped.bytes + max(given_bytes, map.bytes())
  map.were_fills_right = proof_only(is_sound(map.words, slot, 0, size, magnitudes))
  map
}

simd fn find_parts(keys: [u64], word_count: Int, part_bits: Int, edit parts: [u16]) {
  require parts.size == keys.size, 0 <= part_bits < 64

  for at, key in keys { parts[at] = u16(home_of(key, 0, word_count) >> part_bits) }
}

// Returns the fewest words that can hold this many cells.
fn words_for(cells: Size, slot: Encoding) -> Int {
  claim result > 1 << 56 or is_word_count(result)

  var words = line_words
  while is_crowded(cells * slot.step(), words) { words *= 2 }
  words
}

fn is_crowded(used: Int, words: Int) -> Bool { used * 4 > words * 3 }

pub fn CellMap.bytes(self) -> Int { @words.size * word_bytes }

// Returns zero for a key that isn't stored.
pub simd fn CellMap.get(self, key: u64) -> Int {
  claim if @were_fills_right { result == @figure(key) }

  @value_of(key)
}

// This is `get` for a caller that's a `simd fn`.
pub inline fn CellMap.value_of(self, key: u64) -> Int {
  claim if @were_fills_right { result == @figure(key) }

  @value_at(@position(key))
}

// Looks up at most `batch_size` keys. Each round reads one line for each key that's left, so a
// probe that runs on doesn't have to wait for its next line.
pub simd fn CellMap.get_all(self, keys: [u64], edit values: [Int]) {
  require values.size == keys.size, keys.size <= batch_size

  claim if @were_fills_right {
    every at, key in keys { values[at] == @figure(key) }
  }

  (words, slot) = (@words[..], @encoding)
  var starts = [0; batch_size], pending = [u16(0); batch_size], count = Int(keys.size)
  for at, key in keys {
    invariant if @were_fills_right {
      every n in 0..at { @has_probed(keys, pending[n], starts[n]) }
    }

    (starts[at], pending[at]) = (@home(key), u16(at))
  }

  while count > 0 {
    invariant 0 <= count <= keys.size
    invariant if @were_fills_right {
      every n in 0..count { @has_probed(keys, pending[n], starts[n]) }
    }

    invariant if @were_fills_right {
      every k in 0..keys.size {
        values[k] == @figure(keys[k]) or any n in 0..count { pending[n] == k }
      }
    }

    for start in starts[..min(count, lookahead)] { words.prefetch(start) }
    var left = 0
    for turn in 0..count {
      invariant if @were_fills_right {
        every n in 0..count { left <= n < turn or @has_probed(keys, pending[n], starts[n]) }
      }

      invariant if @were_fills_right {
        every k in 0..keys.size {
          values[k] == @figure(keys[k])
            or any n in 0..count { not left <= n < turn and pending[n] == k }
        }
      }

      if turn + lookahead < count { words.prefetch(starts[turn + lookahead]) }
      (start, at) = (starts[turn], pending[turn])
      line = words[start..start + line_words]
      stops = stops_in(line, slot.key_mask, slot.extra, keys[at])
      proof if @were_fills_right {
        if stops == 0 {
          probe_runs_on(self, keys, at, start)
        } else {
          probe_stops(self, keys, at, start, stops.trailing_zeros())
        }
      }

      // With no stop, this reads the line's last word, and a later round replaces it.
      values[at] = slot.value(line[min(stops.trailing_zeros() + slot.extra, line_words - 1)])
      (starts[left], pending[left]) = ((start + line_words) & (words.size - 1), at)
      left += Int(stops == 0)
    }

    count = left
  }
}

// A loop that looks up each key calls this on each pass, to start loading the slots of later ones.
// Keeping a fixed distance ahead is faster than prefetching a whole batch at once.
pub inline fn CellMap.prefetch_ahead(self, keys: [u64], at: Int) {
  if at == 0 {
    for key in keys.first_items(lookahead) { @prefetch(key) }
  }

  if keys.get(at + lookahead) is some(later) { @prefetch(later) }
}

// Storing a zero removes the cell.
pub simd fn CellMap.set(edit self, key: u64, value: Int) {
  claim if @were_fills_right { @is_with(old self, key, value) }

  @update(key, _ => value)
}

// Returns 1 for a cell that's filled, -1 for one that's emptied, and otherwise 0.
pub inline fn growth(before: Int, after: Int) -> Int { Int(after != 0) - Int(before != 0) }

// Adds to a key's value, and returns the growth. The total has to fit.
pub simd fn CellMap.add(edit self, key: u64, amount: Int) -> Int {
  spec figure = (old self).figure(key)

  claim if @were_fills_right {
    @is_with(old self, key, figure + amount) and result == @size - old @size
  }

  size_before = @size
  @update(key, before => before + amount)
  @size - size_before
}

// Does `add` for each key in turn.
pub simd fn CellMap.add_all(edit self, keys: [u64], amounts: [Int], edit growths: [Int]) {
  require amounts.size == keys.size, growths.size == keys.size

  claim if @were_fills_right { @is_with_added(old self, keys, amounts, keys.size) }
  claim if @were_fills_right {
    are_growths((old self).cells(), keys, amounts, growths, keys.size)
  }

  var done = 0
  if @encoding.extra == 0 and not is_crowded(@size + keys.size, @words.size) {
    done = @add_in_place(keys, amounts, edit growths)
  }

  for at in done..keys.size {
    invariant if @were_fills_right { @is_with_added(old self, keys, amounts, at) }

    growths[at] = @add(keys[at], amounts[at])
  }
}

// This is add_all for a narrow map with room to spare. It stops at a cell that cancels or doesn't
// fit, and returns how many it did.
inline fn CellMap.add_in_place(edit self, keys: [u64], amounts: [Int], edit growths: [Int]) -> Int {
  require amounts.size == keys.size, growths.size == keys.size
  proved require @encoding.extra == 0

  claim 0 <= result <= keys.size
  claim if @were_fills_right { @is_with_added(old self, keys, amounts, result) }
  claim if @were_fills_right {
    are_growths((old self).cells(), keys, amounts, growths, result)
  }

  spec is_valid = @were_fills_right
  spec probing = @probing()
  spec first_cells = @cells()
  spec first_size = @size
  (slot, seed) = (@encoding, @seed)
  edit words = @words[..]
  var done = 0, added = 0, magnitudes = @magnitudes
  while done < keys.size {
    invariant if is_valid { is_sound(words, slot, seed, first_size + added, magnitudes) }
    invariant if is_valid {
      every each: u64 {
        figure_in(slot.cells(words), each)
          == figure_in(first_cells, each) + total_for(each, keys, amounts, done)
      }
    }

    key = keys[done]
    at = position_in(words, slot.key_mask, 0, key, home_of(key, seed, words.size))
    proof if is_valid { first_stop_is_place(words, slot, seed, key, at) }
    before = words[at]
    cell = Cell { key, value: slot.value(before) + amounts[done] }
    if cell.value == 0 or not slot.can_hold(cell) { break }
    proof if is_valid { write_in_place(probing, slot.cells(words), at, cell) }
    spec earlier = slot.cells(words)
    prove if is_valid {
      earlier[at].value == slot.value(before) and (before == 0) == (earlier[at].value == 0)
    }

    words[at] = slot.narrow_word(key, cell.value)
    prove if is_valid { slot.cells(words) == earlier.with_item_at(at, cell) }
    magnitudes |= magnitude(cell.value)
    growths[done] = Int(before == 0)
    added += Int(before == 0)
    done += 1
  }

  @size += added
  @magnitudes = magnitudes
  done
}

pub fn CellMap.prefetch_all(self, keys: [u64]) {
  // In a fuller map, a probe often runs on into the next line.
  further = if 2 * @size * @encoding.step() > @words.size { line_words } else { 0 }
  for key in keys {
    start = @home(key)
    @words.prefetch(start)
    @words.prefetch(start + further)
  }
}

// Replaces a key's value, which is zero if it isn't stored, with what `change` makes of it. It's
// only fast in a `simd fn`.
pub inline fn CellMap.update(edit self, key: u64, change: fn(Int) -> Int) {
  at = @position(key)
  before = @value_at(at)
  @put(at, before, Cell { key, value: change(before) })
}

inline fn CellMap.put(edit self, position: Int, before: Int, cell: Cell) {
  proved require if @were_fills_right {
    @is_place(cell.key, position) and before == @figure(cell.key)
  }

  claim if @were_fills_right { @is_with(old self, cell.key, cell.value) }

  var at = position
  proof if @were_fills_right {
    place_has_figure(@probing(), @cells(), cell.key, @encoding.slot_at(at))
  }

  if cell.value == 0 {
    if before != 0 { @vacate(at) }
    return
  }

  @magnitudes |= magnitude(cell.value)
  if not @encoding.can_hold(cell) { at = @reencode_for(cell) }
  proof if @were_fills_right {
    place_has_figure(@probing(), @cells(), cell.key, @encoding.slot_at(at))
    write_in_place(@probing(), @cells(), @encoding.slot_at(at), cell)
  }

  @encoding.write(edit @words, at, cell)
  @size += Int(before == 0)
  if is_crowded(@size << @encoding.extra, @words.size) { @rebuild(@encoding) }
}

// Gives back all the slots that the cells don't need.
pub fn CellMap.shrink_to_fit(edit self) {
  claim if @were_fills_right { @has_figures_of(old self) }

  if words_for(@size, @encoding) < @words.size { @rebuild(@encoding) }
}

// Gives back slots once seven eighths are vacant. That's rare enough to call after every change.
pub inline fn CellMap.shrink_if_sparse(edit self) {
  claim if @were_fills_right { @has_figures_of(old self) }

  if @size * @encoding.step() * 8 <= @words.size { @shrink_to_fit() }
}

pub fn CellMap.slots(self) -> Piece { Piece { words: @words, encoding: @encoding } }

// Returns where a key is stored, or would be.
pub simd fn CellMap.position_of(self, key: u64) -> Int { @position(key) }

inline fn CellMap.prefetch(self, key: u64) { @words.prefetch(@home(key)) }

inline fn CellMap.value_at(self, at: Int) -> Int {
  claim if @encoding.is_slot(@words.size, at) { result == @cells()[@encoding.slot_at(at)].value }

  @encoding.value(@words[at + @encoding.extra])
}

inline fn CellMap.home(self, key: u64) -> Int { home_of(key, @seed, @words.size) }

// The high bits of the hash choose the line, so that resizing reads and writes in order.
inline fn home_of(key: u64, seed: u64, word_count: Int) -> Int {
  claim if is_word_count(word_count) { 0 <= result < word_count and result % line_words == 0 }

  spread = (key +% seed) *% 0x9e37_79b9_7f4a_7c15
  hash = (spread ^ (spread >> 32)) *% 0xbf58_476d_1ce4_e5b9

  // For 2^k words, the two shifts come to 64 - k, which leaves the hash's top k bits. As one shift,
  // that could be 64 for all that the compiler knows, so it would have to be checked at run time.
  Int((hash >> 1) >> word_count.leading_zeros()) & -line_words
}

// Returns the slot that holds the key, or else the vacant one where it belongs.
inline fn CellMap.position(self, key: u64) -> Int {
  claim if @were_fills_right {
    @is_place(key, result) and @cells()[@encoding.slot_at(result)].value == @figure(key)
  }

  at = position_in(@words, @encoding.key_mask, @encoding.extra, key, @home(key))
  proof if @were_fills_right { first_stop_is_place(@words, @encoding, @seed, key, at) }
  at
}

inline fn position_in(words: [u64], key_mask: u64, extra: Extra, key: u64, home: Int) -> Int {
  spec is_valid = is_word_count(words.size) and 0 <= home < words.size and home % line_words == 0

  claim if is_valid {
    0 <= result < words.size
      and is_stop(words, key_mask, extra, key, result)
      and has_no_stop(words, key_mask, extra, key, home, result)
  }

  var start = home
  loop {
    invariant if is_valid {
      0 <= start < words.size
        and start % line_words == 0
        and has_no_stop(words, key_mask, extra, key, home, start)
    }

    proof if is_valid { mask_wraps(words.size, start + line_words) }
    stops = stops_in(words[start..start + line_words], key_mask, extra, key)
    if stops != 0 { return start + stops.trailing_zeros() }
    start = (start + line_words) & (words.size - 1)
  }
}

// Returns a bit for the first word of each slot in a line that has the key or is vacant.
inline fn stops_in(line: [u64], key_mask: u64, extra: Extra, key: u64) -> u32 {
  require line.size == line_words

  claim result == 0
    or (result.trailing_zeros() < line_words
      and is_stop(line, key_mask, extra, key, result.trailing_zeros()))
  claim every k in 0..line_words {
    if is_stop(line, key_mask, extra, key, k) { result != 0 and result.trailing_zeros() <= k }
  }

  var equal: u32 = 0, zero: u32 = 0
  for k in 0..line_words {
    equal |= if (line[k] & key_mask) == key { u32(1) << k } else { 0 }
  }

  for k in 0..line_words {
    zero |= if line[k] == 0 { u32(1) << k } else { 0 }
  }

  // A wide slot is vacant if its second word is zero, so that bit is moved to its first word. 0x55
  // then keeps the even bits, which are first words, or a value could be taken for a key.
  (equal | (zero >> extra)) & if extra == 0 { 0xff } else { 0x55 }
}

fn CellMap.vacate(edit self, position: Int) {
  proved require if @were_fills_right {
    @encoding.is_slot(@words.size, position) and @cells()[@encoding.slot_at(position)].value != 0
  }

  claim if @were_fills_right {
    @is_with(old self, (old self).cells()[@encoding.slot_at(position)].key, 0)
  }

  close_gap(edit @words, @encoding, @seed, position)
  @size -= 1
}

// Removes the cell at this position, and moves later ones back so that none is hidden.
inline fn close_gap(edit words: [u64], slot: Encoding, seed: u64, position: Int) {
  spec probing = Probing { seed, word_count: (old words).size, slot }
  spec before = slot.cells(old words)
  spec is_valid = probing.is_sound(before)
    and slot.is_slot((old words).size, position)
    and before[slot.slot_at(position)].value != 0

  claim if is_valid {
    probing.is_sound(slot.cells(words))
      and is_without(slot.cells(words), before, slot.slot_at(position))
  }

  proof if is_valid {
    mask_wraps(words.size, position + slot.step())
    moving_starts(probing, before, slot.slot_at(position))
  }

  mask = words.size - 1
  var gap = position, at = (position + slot.step()) & mask
  while slot.value(words[at + slot.extra]) != 0 {
    invariant if is_valid {
      slot.is_slot(words.size, gap) and slot.is_slot(words.size, at)
    }

    invariant if is_valid {
      probing.is_moving(
        slot.cells(words),
        before,
        slot.slot_at(position),
        slot.slot_at(gap),
        slot.slot_at(at),
      )
    }

    // A cell can move back into the gap unless that would put it before its home.
    cell = slot.read(words, at)
    home = home_of(cell.key, seed, words.size)
    proof if is_valid {
      mask_wraps(words.size, at - home)
      mask_wraps(words.size, at - gap)
      mask_wraps(words.size, at + slot.step())
      prove slot.slot_at((at + slot.step()) & mask) == slot_after(slot.slot_at(at), before.size)
      prove (((at - home) & mask) >= ((at - gap) & mask))
        == (gap == at or is_passed(probing.home(cell.key), slot.slot_at(gap), slot.slot_at(at)))
      cell_moves_or_stays(
        probing,
        slot.cells(words),
        before,
        slot.slot_at(position),
        slot.slot_at(gap),
        slot.slot_at(at),
      )
    }

    if ((at - home) & mask) >= ((at - gap) & mask) {
      slot.write(edit words, gap, cell)
      gap = at
    }

    at = (at + slot.step()) & mask
  }

  proof if is_valid {
    moving_ends(
      probing,
      slot.cells(words),
      before,
      slot.slot_at(position),
      slot.slot_at(gap),
      slot.slot_at(at),
    )
  }

  slot.write(edit words, gap, Cell { key: 0, value: 0 })
}

// Changes a narrow encoding to one that can hold this cell too, and returns the cell's position.
simd fn CellMap.reencode_for(edit self, cell: Cell) -> Int {
  proved require not @encoding.can_hold(cell) and magnitude(cell.value) <= @magnitudes

  claim @encoding.can_hold(cell) and @magnitudes == old @magnitudes
  claim if @were_fills_right { @has_figures_of(old self) and @is_place(cell.key, result) }

  before = @encoding
  after = encoding.fitting(before.key_mask | cell.key, @magnitudes)
  if after == encoding.wide {
    @rebuild(after)
  } else {
    proof if @were_fills_right { cells_are_limited(@words, before, @seed, @size, @magnitudes) }
    rewrite(edit @words, before, after)
    proof if @were_fills_right {
      same_homes(
        (old self).probing(),
        Probing { seed: @seed, word_count: @words.size, slot: after },
        (old self).cells(),
      )
    }

    @encoding = after
  }

  @position(cell.key)
}

inline fn rewrite(edit words: [u64], before: Encoding, after: Encoding) {
  proved require before.extra == 0 and after.extra == 0

  claim if every cell in before.cells(old words) { after.can_hold(cell) } {
    after.cells(words) == before.cells(old words)
  }

  for edit word in words {
    word = after.narrow_word(before.key(word), before.value(word))
  }
}

// Moves the cells into the fewest slots that can hold them. Both lists are in the order of the
// hashes, so each part of the new one is filled from the same part of the old.
fn CellMap.rebuild(edit self, new_encoding: Encoding) {
  // A cell that didn't fit would only make `were_fills_right` false, which no claim objects to.
  proved require new_encoding == @encoding or new_encoding == encoding.wide

  claim @encoding == new_encoding and @magnitudes == old @magnitudes
  claim if @were_fills_right { @has_figures_of(old self) }

  @were_fills_right = proof_only(false)
  word_count = words_for(@size, new_encoding)
  @peak_bytes = max(@peak_bytes, @bytes() + word_count * word_bytes)
  old_words = @words.take()
  old_encoding = replace(edit @encoding, new_encoding)
  share = old_words.size / part_count(word_count)
  @fill(word_count, number => [
    Piece { words: old_words.chunk(number, share), encoding: old_encoding },
  ])

  @were_fills_right =
    proof_only(is_sound(@words, @encoding, @seed, @size, @magnitudes) and @has_figures_of(old self))
}

fn part_count(word_count: Int) -> Int {
  (word_count / part_words).clamp(1, 1 << grouping.max_group_bits)
}

// Makes new slots for cells whose keys are all different, and fills them in parts, in parallel.
// `cells_for` gives the cells for one part. It's fastest if their homes are in that part.
inline fn CellMap.fill(edit self, word_count: Int, cells_for: pure fn(Int) -> List<Piece>) {
  proved require not @were_fills_right

  @words = List.filled(word_count, u64(0))
  parts = part_count(@words.size)
  bounds = List.filled_by(parts + 1, number => number * (@words.size / parts))
  placing = Placing { seed: @seed, word_count: @words.size, encoding: @encoding }
  left_over = parallel.map_parts(edit @words, bounds, (number, edit part) => {
    placing.fill_part(edit part, bounds[number], cells_for(number))
  })

  for cell in left_over.flatten() { @encoding.write(edit @words, @position_of(cell.key), cell) }
}

data Placing { seed: u64, word_count: Int, encoding: Encoding }

// Returns the cells that don't belong in this part, or that ran off its end.
simd fn Placing.fill_part(self, edit part: [u64], first_word: Int, cells: [Piece]) -> List<Cell> {
  var used = List.filled(part.size / line_words, u8(0)), left_over = List<Cell>()
  var lines = [0; batch_size]
  pieces.each_batch(cells, (edit keys, edit values) => {
    for at, key in keys {
      lines[at] = (home_of(key, @seed, @word_count) - first_word) >> line_bits
    }

    var done = 0
    loop {
      done += place(
        edit part,
        edit used,
        @encoding,
        lines[done..keys.size],
        keys[done..],
        values[done..],
      )
      if done == keys.size { break }
      left_over.push(Cell { key: keys[done], value: values[done] })
      done += 1
    }
  })

  left_over
}

// Puts each cell in the first line from its own that has room. `used` counts each line's words.
// Returns the number of cells that were placed before one had no line.
inline fn place(
  edit part: [u64],
  edit used: [u8],
  slot: Encoding,
  lines: [Int],
  keys: [u64],
  values: [Int],
) -> Int {
  require keys.size == lines.size, values.size == lines.size

  for at, key in keys {
    var line = lines[at]
    while (used.get(line) else return at) >= line_words { line += 1 }
    offset = Int(used[line])
    used[line] = u8(offset + slot.step())
    slot.write(edit part, line * line_words + offset, Cell { key, value: values[at] })
  }

  keys.size
}
