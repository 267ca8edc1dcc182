// Why linear probing works. This is only used in proofs, which see a map as a list of cells, one
// for each slot.

part of cell_map

const vacant = Cell { key: 0, value: 0 }

spec fn slots_in_use(cells: [Cell]) -> Int { cells.count(cell => cell.value != 0) }

// Whether a probe passes this slot on its way from `start` to `end`, which may wrap around.
spec fn is_passed(start: Int, slot: Int, end: Int) -> Bool {
  if start <= end { start <= slot < end } else { start <= slot or slot < end }
}

// No key has two slots, and a cell that has canceled leaves nothing behind.
spec fn is_tidy(cells: [Cell]) -> Bool {
  (every i in 0..cells.size { cells[i].value != 0 or cells[i].key == 0 })
    and every i in 0..cells.size {
      every j in 0..cells.size {
        if i != j and cells[i].value != 0 and cells[j].value != 0 { cells[i].key != cells[j].key }
      }
    }
}

proof fn figure_of_stored(cells: [Cell], slot: Int) {
  require is_tidy(cells), 0 <= slot < cells.size, cells[slot].value != 0

  claim figure_in(cells, cells[slot].key) == cells[slot].value
}

spec fn is_word_count(count: Int) -> Bool {
  opaque

  claim if result { line_words <= count <= 1 << 56 and count % line_words == 0 }

  line_words <= count <= 1 << 56 and count & (count - 1) == 0
}

proof fn mask_wraps(count: Int, at: Int) {
  require is_word_count(count), -count <= at < 2 * count

  claim at & (count - 1) == if at < 0 { at + count } else if at < count { at } else { at - count }
}

spec data Probing { seed: u64, word_count: Int, slot: Encoding }

// The slot where a key's probe starts.
spec fn Probing.home(self, key: u64) -> Int {
  opaque

  claim if is_word_count(@word_count) { 0 <= result < @slot.slot_at(@word_count) }

  if is_word_count(@word_count) { @slot.slot_at(home_of(key, @seed, @word_count)) } else { 0 }
}

// A probe meets no vacant slot before the cell that it's looking for.
spec fn Probing.can_find_all(self, cells: [Cell]) -> Bool {
  every i in 0..cells.size {
    every j in 0..cells.size {
      if cells[i].value != 0 and is_passed(@home(cells[i].key), j, i) { cells[j].value != 0 }
    }
  }
}

spec fn Probing.is_sound(self, cells: [Cell]) -> Bool {
  opaque

  claim if result {
    is_word_count(@word_count) and cells.size == @slot.slot_at(@word_count)
  }

  is_word_count(@word_count)
    and cells.size == @slot.slot_at(@word_count)
    and is_tidy(cells)
    and @can_find_all(cells)
}

// Whether this is the first slot from the key's home that has the key or is vacant.
spec fn Probing.is_place(self, cells: [Cell], key: u64, slot: Int) -> Bool {
  opaque

  claim if result { 0 <= slot < cells.size }

  0 <= slot < cells.size
    and (cells[slot].value == 0 or cells[slot].key == key)
    and every j in 0..cells.size {
      if is_passed(@home(key), j, slot) { cells[j].value != 0 and cells[j].key != key }
    }
}

proof fn place_has_figure(probing: Probing, cells: [Cell], key: u64, slot: Int) {
  require probing.is_sound(cells), probing.is_place(cells, key, slot)

  claim figure_in(cells, key) == cells[slot].value
  claim cells[slot].value == 0 or cells[slot].key == key
  claim every i in 0..cells.size { i == slot or cells[i].key != key or cells[i].value == 0 }
}

proof fn write_in_place(probing: Probing, cells: [Cell], slot: Int, cell: Cell) {
  require probing.is_sound(cells), probing.is_place(cells, cell.key, slot), cell.value != 0

  spec after = cells.with_item_at(slot, cell)

  claim probing.is_sound(after)
  claim every key: u64 {
    figure_in(after, key) == if key == cell.key { cell.value } else { figure_in(cells, key) }
  }

  claim slots_in_use(after) == slots_in_use(cells) + Int(cells[slot].value == 0)
}

// A cell has been removed, and later ones are moving back. The gap is the only vacant slot that
// hides a cell, and it hides none of those that have been looked at, which end before `next`.
spec fn Probing.is_closing(self, cells: [Cell], gap: Int, next: Int) -> Bool {
  opaque

  claim if result {
    0 <= gap < cells.size and 0 <= next < cells.size and gap != next and cells[gap] == vacant
  }

  is_word_count(@word_count)
    and cells.size == @slot.slot_at(@word_count)
    and 0 <= gap < cells.size
    and 0 <= next < cells.size
    and gap != next
    and cells[gap] == vacant
    and is_tidy(cells)
    and (every j in 0..cells.size {
      if j != gap and is_passed(gap, j, next) { cells[j].value != 0 }
    })
    and every i in 0..cells.size {
      every j in 0..cells.size {
        if cells[i].value != 0 and is_passed(@home(cells[i].key), j, i) {
          cells[j].value != 0 or (j == gap and not is_passed(gap, i, next))
        }
      }
    }
}

spec fn slot_after(slot: Int, slot_count: Int) -> Int {
  if slot + 1 == slot_count { 0 } else { slot + 1 }
}

proof fn cell_moves(probing: Probing, cells: [Cell], gap: Int, next: Int) {
  require probing.is_closing(cells, gap, next), cells[next].value != 0
  require is_passed(probing.home(cells[next].key), gap, next)

  spec after = cells.with_item_at(gap, cells[next]).with_item_at(next, vacant)

  claim probing.is_closing(after, next, slot_after(next, cells.size))
  claim every key: u64 { figure_in(after, key) == figure_in(cells, key) }
  claim slots_in_use(after) == slots_in_use(cells)
}

// Whether a slot starts at this word, and has the key or is vacant.
spec fn is_stop(words: [u64], key_mask: u64, extra: Int, key: u64, at: Int) -> Bool {
  0 <= at < words.size
    and if extra == 0 {
      words[at] & key_mask == key or words[at] == 0
    } else {
      at % 2 == 0 and at + 1 < words.size and (words[at] & key_mask == key or words[at + 1] == 0)
    }
}

spec fn has_no_stop(
  words: [u64],
  key_mask: u64,
  extra: Int,
  key: u64,
  start: Int,
  end: Int,
) -> Bool {
  every at in 0..words.size {
    if is_passed(start, at, end) { not is_stop(words, key_mask, extra, key, at) }
  }
}

spec fn CellMap.cells(self) -> [Cell] { @encoding.cells(@words) }

spec fn CellMap.probing(self) -> Probing {
  Probing { seed: @seed, word_count: @words.size, slot: @encoding }
}

spec fn CellMap.is_place(self, key: u64, at: Int) -> Bool {
  @encoding.is_slot(@words.size, at) and @probing().is_place(@cells(), key, @encoding.slot_at(at))
}

proof fn first_stop_is_place(words: [u64], slot: Encoding, seed: u64, key: u64, at: Int) {
  spec probing = Probing { seed, word_count: words.size, slot }
  spec cells = slot.cells(words)

  require probing.is_sound(cells), is_stop(words, slot.key_mask, slot.extra, key, at)
  require has_no_stop(words, slot.key_mask, slot.extra, key, home_of(key, seed, words.size), at)

  claim slot.is_slot(words.size, at) and probing.is_place(cells, key, slot.slot_at(at))
  claim cells[slot.slot_at(at)].value == figure_in(cells, key)
  claim cells[slot.slot_at(at)].value != 0 or cells[slot.slot_at(at)] == vacant

  unfold probing.is_sound(cells)
  unfold probing.home(key)
  home = home_of(key, seed, words.size)
  prove probing.home(key) == slot.slot_at(home)
  prove cells[slot.slot_at(at)].value == 0 or cells[slot.slot_at(at)].key == key
  prove every j in 0..cells.size {
    if is_passed(probing.home(key), j, slot.slot_at(at)) {
      cells[j].value != 0 and cells[j].key != key
    }
  } by {
    word = if slot.extra == 0 { j } else { 2 * j }
    prove not is_stop(words, slot.key_mask, slot.extra, key, word)
  }
}

// Whether these are the earlier cells without the one in this slot, in any arrangement.
spec fn is_without(cells: [Cell], earlier: [Cell], removed: Int) -> Bool {
  0 <= removed < earlier.size
    and slots_in_use(cells) == slots_in_use(earlier) - 1
    and every key: u64 {
      figure_in(cells, key) == if key == earlier[removed].key { 0 } else { figure_in(earlier, key) }
    }
}

// While cells move back, the gap still has a stale copy of one. If no slot were vacant they'd move
// forever, so nothing more has to be known of that case.
spec fn Probing.is_moving(
  self,
  cells: [Cell],
  earlier: [Cell],
  removed: Int,
  gap: Int,
  next: Int,
) -> Bool {
  opaque

  cells.size == earlier.size
    and 0 <= gap < cells.size
    and 0 <= next < cells.size
    and cells[gap].value != 0
    and (every j in 0..cells.size { (cells[j].value == 0) == (earlier[j].value == 0) })
    and if any j in 0..earlier.size { earlier[j].value == 0 } {
      @is_closing(cells.with_item_at(gap, vacant), gap, next)
        and is_without(cells.with_item_at(gap, vacant), earlier, removed)
    } else {
      true
    }
}

proof fn moving_starts(probing: Probing, cells: [Cell], removed: Int) {
  require probing.is_sound(cells), 0 <= removed < cells.size, cells[removed].value != 0

  claim probing.is_moving(cells, cells, removed, removed, slot_after(removed, cells.size))
}

proof fn cell_moves_or_stays(
  probing: Probing,
  cells: [Cell],
  earlier: [Cell],
  removed: Int,
  gap: Int,
  next: Int,
) {
  require probing.is_moving(cells, earlier, removed, gap, next),
    0 <= gap < cells.size,
    0 <= next < cells.size,
    cells[next].value != 0

  spec later = slot_after(next, cells.size)

  claim if gap == next or is_passed(probing.home(cells[next].key), gap, next) {
    probing.is_moving(cells.with_item_at(gap, cells[next]), earlier, removed, next, later)
  } else {
    probing.is_moving(cells, earlier, removed, gap, later)
  }

  unfold probing.is_moving(cells, earlier, removed, gap, next)
  seen = cells.with_item_at(gap, vacant)
  moved = cells.with_item_at(gap, cells[next])
  if gap == next or is_passed(probing.home(cells[next].key), gap, next) {
    if any j in 0..earlier.size { earlier[j].value == 0 } {
      cell_moves(probing, seen, gap, next)
      prove seen.with_item_at(gap, seen[next]).with_item_at(next, vacant)
        == moved.with_item_at(next, vacant)
    }

    unfold probing.is_moving(moved, earlier, removed, next, later)
  }
}

proof fn moving_ends(
  probing: Probing,
  cells: [Cell],
  earlier: [Cell],
  removed: Int,
  gap: Int,
  next: Int,
) {
  require probing.is_moving(cells, earlier, removed, gap, next),
    0 <= gap < cells.size,
    0 <= next < cells.size,
    cells[next].value == 0

  claim probing.is_sound(cells.with_item_at(gap, vacant))
  claim is_without(cells.with_item_at(gap, vacant), earlier, removed)

  unfold probing.is_moving(cells, earlier, removed, gap, next)
}

proof fn cells_are_limited(words: [u64], slot: Encoding, seed: u64, size: Int, magnitudes: u64) {
  require is_sound(words, slot, seed, size, magnitudes)

  spec cells = slot.cells(words)

  claim every i in 0..cells.size {
    cells[i].key <= slot.key_mask and magnitude(cells[i].value) <= magnitudes
  }

  prove every i in 0..cells.size { -1 - magnitudes <= cells[i].value <= magnitudes } by {
    if cells[i].value != 0 { figure_of_stored(cells, i) }
  }
}

// Narrow encodings differ in how a word is split, and not in where it goes.
proof fn same_homes(before: Probing, after: Probing, cells: [Cell]) {
  require before.is_sound(cells), after.seed == before.seed, after.word_count == before.word_count
  require after.slot.extra == before.slot.extra

  claim after.is_sound(cells)
}

// Whether the probe for one of the keys has found nothing before the line at `start`.
spec fn CellMap.has_probed(self, keys: [u64], at: Int, start: Int) -> Bool {
  opaque

  claim if result {
    0 <= at < keys.size and 0 <= start <= @words.size - line_words
  }

  0 <= at < keys.size
    and is_word_count(@words.size)
    and 0 <= start < @words.size
    and start % line_words == 0
    and has_no_stop(
      @words,
      @encoding.key_mask,
      @encoding.extra,
      keys[at],
      home_of(keys[at], @seed, @words.size),
      start,
    )
}

spec fn CellMap.is_stop_in_line(self, key: u64, start: Int, word: Int) -> Bool {
  require 0 <= start <= @words.size - line_words

  is_stop(@words[start..start + line_words], @encoding.key_mask, @encoding.extra, key, word)
}

proof fn probe_runs_on(map: CellMap, keys: [u64], at: Int, start: Int) {
  require map.has_probed(keys, at, start)
  require every word in 0..line_words { not map.is_stop_in_line(keys[at], start, word) }

  spec next = (start + line_words) & (map.words.size - 1)

  claim map.has_probed(keys, at, next)

  mask_wraps(map.words.size, start + line_words)
}

proof fn probe_stops(map: CellMap, keys: [u64], at: Int, start: Int, stop: Int) {
  require map.were_fills_right,
    map.has_probed(keys, at, start),
    map.is_stop_in_line(keys[at], start, stop)
  require every word in 0..stop { not map.is_stop_in_line(keys[at], start, word) }

  claim stop + map.encoding.extra < line_words
  claim map.encoding.value(map.words[start + stop + map.encoding.extra]) == map.figure(keys[at])

  unfold map.has_probed(keys, at, start)
  prove every word in start..start + stop {
    not is_stop(map.words, map.encoding.key_mask, map.encoding.extra, keys[at], word)
  } by {
    prove not map.is_stop_in_line(keys[at], start, word - start)
  }

  first_stop_is_place(map.words, map.encoding, map.seed, keys[at], start + stop)
}

pub proof fn figure_is_int(map: CellMap, key: u64) {
  require map.were_fills_right

  claim encoding.is_int(map.figure(key))

  unfold map.probing().is_sound(map.cells())
}
