import sim

type FewKeys = u8 where it < 24
type Step = set(FewKeys, Int) | remove(FewKeys) | shrink

fn CellMap.slots_in_use(self) -> Int {
  @words.chunks(@encoding.step()).filter(slot => slot.any(word => word != 0)).size
}

test "it agrees with a Map that drops its zeros" (seed: u64, steps: List<Step>) {
  var map = CellMap.new(seed), model = Map<u64, Int>()
  for step in steps {
    match step {
      :set(key, value) => {
        map.set(key, value)
        model[u64(key)] = value
      }
      :remove(key) => {
        map.set(key, 0)
        model[u64(key)] = 0
      }
      :shrink => map.shrink_to_fit()
    }

    model.retain((_, value) => value != 0)
    expect map.size == model.size and map.slots_in_use() == model.size
    for key in 0..24 { expect map.get(u64(key)) == (model.get(u64(key)) else 0) }
  }

  var visited = Map<u64, Int>()
  pieces.each_cell([map.slots()], (key, value) => { expect visited.put(key, value) is none })
  expect visited == model
}

type Bits = Int where 0 <= it < 64
data Addition { key: FewKeys, key_shift: Bits, amount: i8, amount_shift: Bits }

// Totals outgrow the amounts that make them, and keys of every length take bits from the values.
test "batches of additions agree with a Map as the encoding changes" (
  batches: List<List<Addition>>,
) {
  var map = CellMap.new(0, 100), model = Map<u64, Int>()
  for batch in batches {
    additions = batch.repeat(8)
    keys = additions.map(each => u64(each.key) << (each.key_shift / 2))
    amounts = additions.map(each => Int(each.amount) << (each.amount_shift / 2))
    var growths = List.filled(keys.size, 0)
    map.add_all(keys, amounts, edit growths)
    for at, key in keys {
      size_before = model.size
      model.get_or_insert(key, 0) += amounts[at]
      model.retain((_, value) => value != 0)
      expect growths[at] == model.size - size_before
    }

    expect map.size == model.size and map.slots_in_use() == model.size
    for key, value in model {
      expect map.get(key) == value and magnitude(value) <= map.magnitudes
    }
  }
}

test "removing a cell from a full map never hides another" (seed: u64) {
  var map = CellMap.new(seed, 0, each(encoding.smallest, encoding.wide))
  for key in 0..48 { map.set(u64(key), key + 1) }
  expect map.words.size == 64 * map.encoding.step()
  for removed in 0..48 {
    var found = [0; 60]
    map.get_all(List.filled_by(60, key => u64(key)), edit found)
    for key, value in found { expect value == map.get(u64(key)) }

    map.set(u64(removed), 0)
    for key in 0..48 {
      expect map.get(u64(key)) == if key > removed { key + 1 } else { 0 }
    }
  }
}

test "the lowest and highest keys are ordinary ones" {
  var map = CellMap.new(0)
  map.set(0, Int.min_value())
  map.set(u64.max_value(), Int.max_value())
  expect map.get(0) == Int.min_value() and map.get(u64.max_value()) == Int.max_value()
}

test "a map that empties gives its slots back" {
  var map = CellMap.new(0)
  for key in 0..1000 { map.set(u64(key), 1) }
  expect map.bytes() == 2048 * 8
  for key in 0..1000 {
    map.set(u64(key), 0)
    map.shrink_if_sparse()
    expect map.words.size <= max(8, map.size * 8)
  }
}

test "slots are one word until a key and a value no longer fit in one" {
  var map = CellMap.new(0)
  for bits in 0..40 { map.set(u64(1) << bits, -(1 << 23)) }
  expect map.bytes() == 64 * 8
  last = each(Cell { key: 1 << 40, value: 1 }, Cell { key: 3, value: 1 << 23 })
  map.set(last.key, last.value)
  expect map.bytes() == 64 * 16 and map.get(last.key) == last.value
  for bits in 0..40 { expect map.get(u64(1) << bits) == -(1 << 23) }
}

test "a map of several parts loses no cell as it grows, widens and shrinks" {
  var map = CellMap.new(0)
  count = part_words * 3 / 4 + 1
  for key in 0..count { map.set(u64(key), key + 1) }
  expect part_count(map.words.size) == 2
  map.set(0, Int.max_value())
  expect part_count(map.words.size) == 4
  map.set(0, 0)
  map.shrink_to_fit()
  expect part_count(map.words.size) == 2 and map.slots_in_use() == count - 1
  for key in 1..count { expect map.get(u64(key)) == key + 1 }
}

test "a map that's made all at once has every cell, in the fewest slots" {
  count = each(0, 100, part_words)
  var given = CellMap.new(1), spare_bits = each(40, 0)
  for key in 0..count { given.set(u64(key) * 3, Int.max_value() >> spare_bits) }
  map = CellMap.of([Block.of([given.slots()], key => key)])
  expect map.size == count and map.slots_in_use() == count and map.bytes() == given.bytes()
  expect map.magnitudes == given.magnitudes
  for key in 0..count {
    expect map.get(u64(key) * 3) == Int.max_value() >> spare_bits
  }
}

// This is what the proofs take for granted after a fill. Each cell is found, and no other slot has
// anything in it.
fn CellMap.expect_sound(self, cells: [Cell]) {
  expect @words.size.is_power_of_two() and 4 * @size * @encoding.step() <= 3 * @words.size
  expect @size == cells.size and @slots_in_use() == cells.size
  for cell in cells {
    expect @get(cell.key) == cell.value and magnitude(cell.value) <= @magnitudes
  }
}

fn block_of(cells: [Cell]) -> Block {
  words = cells.flat_map(cell => [cell.key, u64.wrap(cell.value)])
  Block.of([Piece { words, encoding: encoding.wide }], key => key)
}

test "a map that's made from blocks of different encodings is sound" (
  drawn: List<(u64, Bits, Int, Bits)>,
  block_size: FewKeys,
) {
  cells = Map
    .of(drawn, ((key, key_shift, value, shift)) => (key >> key_shift, (value >> shift) | 1))
    .map((key, value) => Cell { key, value })

  CellMap.of(cells.chunks(block_size + 1).map(chunk => block_of(chunk))).expect_sound(cells)
}

test "cells that run off the end of a part, or of the map, are found after each kind of fill" {
  set_time_limit(120s)
  word_count = 2 * part_words
  var cells = List.filled_by(part_words * 3 / 4, n => Cell { key: u64(n), value: n + 1 })

  // Forty more keys have their homes in the last line of each part.
  for end in [part_words, word_count] {
    var key = u64(end) << 8
    for _ in 0..40 {
      while home_of(key, 0, word_count) != end - line_words { key += 1 }
      cells.push(Cell { key, value: -1 })
      key += 1
    }
  }

  var grown = CellMap.new(0)
  for cell in cells.reversed() { grown.set(cell.key, cell.value) }
  for made in [grown, CellMap.of([block_of(cells[..100]), block_of(cells[100..])])] {
    var map = copy made
    expect map.words.size == word_count
    map.expect_sound(cells)

    huge = Cell { key: u64.max_value(), value: Int.min_value() }
    map.set(huge.key, huge.value)
    map.expect_sound(cells + [huge])

    for cell in cells[..cells.size - 80] { map.set(cell.key, 0) }
    map.shrink_to_fit()
    map.expect_sound(cells[cells.size - 80..] + [huge])
  }
}

test "a batch never fills more than three quarters of the slots" {
  cells = List.filled_by(each(40..60), n => Cell { key: u64(100 - n), value: 1 })
  var map = CellMap.new(0), growths = List.filled(16, 0)
  for cell in cells[16..] { map.set(cell.key, 1) }
  map.set(127, 1)
  map.add_all(cells[..16].map(cell => cell.key), List.filled(16, 1), edit growths)
  map.expect_sound(cells + [Cell { key: 127, value: 1 }])
}

test "a map's peak has both its old slots and its new ones, as it grows, widens and shrinks" {
  var map = CellMap.new(0)
  expect map.peak_bytes == map.bytes()
  for key in 0..1000 { map.set(u64(key), 1) }
  expect map.peak_bytes == (1024 + 2048) * 8
  map.set(0, Int.max_value())
  expect map.peak_bytes == (2048 + 4096) * 8
  for key in 0..1000 { map.set(u64(key), 0) }
  map.shrink_to_fit()
  expect map.peak_bytes == (2048 + 4096) * 8 and map.bytes() == 8 * 8
}

test "the peak of a map that's made all at once has its slots and a copy of the cells" {
  count = each(1000, 4 * part_words)
  given = List.filled_by(count, key => Cell { key: u64(key), value: 1 })
  var cells = [block_of(given[..10]), block_of(given[10..])].list(), map = CellMap.new(0)
  allocated = sim.bytes_allocated(() => { map = CellMap.of(cells.take()) })
  expect map.peak_bytes >= map.bytes() + count * 8

  // For several parts, the cells are regrouped, and the given ones are freed before the peak.
  counted = map.peak_bytes - if part_count(map.words.size) == 1 { count * 8 } else { 0 }
  expect counted <= allocated < counted + counted / 32
}

test words_for {
  0, encoding.wide      => 8
  3, encoding.wide      => 8
  4, encoding.wide      => 16
  48, encoding.wide     => 128
  49, encoding.wide     => 256
  48, encoding.smallest => 64
  49, encoding.smallest => 128
}
