// How a cell is written in 64-bit words. A narrow cell is one word, with its value above its key.
// A wide one is two, its key and then its value. Either way, a last word of zero means no cell.

pub data Cell { key: u64, value: Int }

pub const word_bytes = 8
pub const cell_bytes = 2 * word_bytes

type Shift = Int where 0 <= it < 64
pub type Extra = Int where 0 <= it <= 1

// `extra` is the number of words after the first, so both kinds can be read with no branch.
pub type Encoding {
  pub readonly key_mask: u64,
  pub readonly value_shift: Shift,
  pub readonly extra: Extra,
}
  claim if @extra == 0 {
    @key_mask == (u64(1) << @value_shift) - 1
  } else {
    @key_mask == u64.max_value() and @value_shift == 0
  }

pub const smallest = fitting(0, 0)
pub const wide = Encoding { key_mask: u64.max_value(), value_shift: 0, extra: 1 }

// Returns the smallest encoding for some cells, given the `|` of their keys and of their
// magnitudes.
pub fn fitting(keys: u64, magnitudes: u64) -> Encoding {
  claim every cell: Cell {
    if cell.key <= keys and magnitude(cell.value) <= magnitudes { result.can_hold(cell) }
  }

  key_bits = keys.bit_width()
  if key_bits + magnitudes.bit_width() >= 64 { return wide }
  Encoding { key_mask: (u64(1) << key_bits) - 1, value_shift: key_bits, extra: 0 }
}

pub simd fn fitting_all(keys: [u64], values: [Int]) -> Encoding {
  claim every key in keys {
    every value in values { result.can_hold(Cell { key, value }) }
  }

  var all_keys: u64 = 0, magnitudes: u64 = 0
  for key in keys { all_keys |= key }
  for value in values { magnitudes |= magnitude(value) }
  fitting(all_keys, magnitudes)
}

// Returns the bits of a value that differ from its sign.
pub inline fn magnitude(value: Int) -> u64 {
  claim result == if value < 0 { -1 - value } else { value }

  u64.wrap(value ^ (value >> 63))
}

pub inline fn Encoding.step(self) -> Int { 1 + @extra }

pub inline fn Encoding.can_hold(self, cell: Cell) -> Bool {
  (cell.key <= @key_mask) & ((magnitude(cell.value) >> (63 - @value_shift)) == 0)
}

pub inline fn Encoding.key(self, first_word: u64) -> u64 { first_word & @key_mask }

pub inline fn Encoding.value(self, last_word: u64) -> Int { Int.wrap(last_word) >> @value_shift }

pub inline fn Encoding.read(self, words: [u64], at: Int) -> Cell {
  claim @can_hold(result)
  claim if @is_slot(words.size, at) { result == @cells(words)[@slot_at(at)] }

  Cell { key: @key(words[at]), value: @value(words[at + @extra]) }
}

// A narrow encoding's word for a cell that it can hold.
pub inline fn Encoding.narrow_word(self, key: u64, value: Int) -> u64 {
  claim if @extra == 0 and @can_hold(Cell { key, value }) {
    @key(result) == key and @value(result) == value
  }

  (u64.wrap(value) <<% @value_shift) | key
}

// The encoding has to be able to hold the cell.
pub inline fn Encoding.write(self, edit words: [u64], at: Int, cell: Cell) {
  claim if @can_hold(cell) { @read(words, at) == cell }
  claim every other in 0..words.size {
    at <= other <= at + @extra or words[other] == (old words)[other]
  }

  claim if @can_hold(cell) and @is_slot(words.size, at) {
    @cells(words) == @cells(old words).with_item_at(@slot_at(at), cell)
  }

  if @extra == 0 {
    words[at] = @narrow_word(cell.key, cell.value)
  } else {
    words[at] = cell.key
    words[at + 1] = u64.wrap(cell.value)
  }
}

// What each of the slots holds, whether or not it's vacant.
pub spec fn Encoding.cells(self, words: [u64]) -> [Cell] {
  opaque

  claim result.size == @slot_at(words.size)
  claim every slot in 0..result.size { result[slot] == @cell_in(words, slot) }

  range_list(0, @slot_at(words.size)).map(slot => @cell_in(words, slot))
}

pub spec fn Encoding.cell_in(self, words: [u64], slot: Int) -> Cell {
  require 0 <= slot < @slot_at(words.size)

  if @extra == 0 {
    @narrow_cell(words[slot])
  } else {
    Cell { key: words[2 * slot], value: Int.wrap(words[2 * slot + 1]) }
  }
}

pub spec fn Encoding.narrow_cell(self, word: u64) -> Cell {
  opaque

  claim result.key == @key(word) and result.value == @value(word)
  claim if @extra == 0 {
    @can_hold(result) and (word == 0) == (result.key == 0 and result.value == 0)
  }

  Cell { key: @key(word), value: @value(word) }
}

// The number of the slot that has this word.
pub spec fn Encoding.slot_at(self, at: Int) -> Int {
  if @extra == 0 { at } else { at / 2 }
}

// Whether a slot starts at this word.
pub spec fn Encoding.is_slot(self, word_count: Int, at: Int) -> Bool {
  0 <= at and at + @extra < word_count and (@extra == 0 or at % 2 == 0)
}

// The sum of a key's values in all of the slots, wherever they are.
pub spec fn figure_in(cells: [Cell], key: u64) -> Int {
  cells.sum(cell => if cell.key == key { cell.value } else { 0 })
}

pub spec fn is_int(number: Int) -> Bool { Int.min_value() <= number <= Int.max_value() }
