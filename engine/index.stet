// The smaller side of a join, arranged so that the cells with a given join key can be found.
//
// Where most join keys are in use, a key is its own hash, and picks its slot with no probing.

import ./cell_map { CellMap }
import ./encoding { Cell, word_bytes }
import ./pieces { Piece, batch_size }
import ./rows { Column, Filter, Rekeying }
import ./store { Store }

// A key is its own hash if that takes at most this many slots for each cell.
const max_slots_per_cell = 4

pub type Index =
  // For cells with no coordinates but their join keys, the value for each key.
  | factors(List<Int>)
  // For the same in a table, whose own map then serves as the index.
  | stored(read Store)
  | groups(Groups)

// The output keys and values of cells, grouped by their join keys. `starts` has where each group
// begins, and then the end. A group's number is its key, or else what `numbers` has for the key,
// where a missing key reads as group 0, which is empty.
type Groups { numbers: CellMap?, starts: List<Int>, cells: List<Cell> }

// Reads cells as the rows of a join, which have a join key, an output key and a value.
pub data Reader { filter: Filter, join_key: Rekeying, output_key: Rekeying }

pub fn Reader.new(columns: [Column], join: [Column], output: [Column]) -> Reader {
  Reader {
    filter: Filter.of(columns),
    join_key: Rekeying.new(columns, join),
    output_key: Rekeying.new(columns, output),
  }
}

pub inline fn Reader.each_batch(self, cells: [Piece], visit: fn([u64], [u64], [Int])) {
  var join_keys = [u64(0); batch_size], output_keys = [u64(0); batch_size]
  pieces.each_picked(cells, @filter.pick, (edit keys, edit values) => {
    count = @filter.apply(edit keys, edit values)
    @join_key.apply(keys[..count], edit join_keys[..count])
    @output_key.apply(keys[..count], edit output_keys[..count])
    visit(join_keys[..count], output_keys[..count], values[..count])
  })
}

// Whether join keys of this many bits can be their own hashes, for this many cells.
pub fn is_direct(key_bits: Int, cell_count: Int) -> Bool {
  key_bits < (max_slots_per_cell * cell_count).bit_width()
}

pub fn Index.of_factors(cells: [Piece], reader: Reader, key_bits: Int) -> Index {
  from constants

  var factors = List.filled(1 << key_bits, 0)
  reader.each_batch(cells, (keys, _, values) => {
    for at, key in keys { factors[Int(key)] = values[at] }
  })

  :factors(factors)
}

// `seed` is for a hash table of the join keys, and is none if they're their own hashes.
pub fn Index.of_groups(cells: [Piece], reader: Reader, key_bits: Int, seed: u64?) -> Index {
  from constants

  var numbers = seed.map(each => CellMap.new(each))
  if edit numbers is some(map) {
    reader.each_batch(cells, (keys, _, _) => number(edit map, keys))
  }

  group_count = if numbers is some(map) { map.size + 1 } else { 1 << key_bits }
  var groups = Groups { numbers, starts: List.filled(group_count + 1, 0), cells: [] }

  // This is a counting sort. `starts` holds each group's size, then its end, and then its start.
  var found = [0; batch_size]
  reader.each_batch(cells, (keys, _, _) => {
    groups.find(keys, edit found[..keys.size])
    for group in found[..keys.size] { groups.starts[group] += 1 }
  })

  for group in 1..=group_count { groups.starts[group] += groups.starts[group - 1] }
  groups.cells = List.filled(groups.starts[group_count], Cell { key: 0, value: 0 })
  reader.each_batch(cells, (keys, output_keys, values) => {
    groups.find(keys, edit found[..keys.size])
    for at, group in found[..keys.size] {
      groups.starts[group] -= 1
      groups.cells[groups.starts[group]] = Cell { key: output_keys[at], value: values[at] }
    }
  })

  :groups(groups)
}

// Gives the next number, counting from 1, to each key that's new.
simd fn number(edit numbers: CellMap, keys: [u64]) {
  for at, key in keys {
    numbers.prefetch_ahead(keys, at)
    next = numbers.size + 1
    numbers.update(key, known => if known == 0 { next } else { known })
  }
}

fn Groups.find(self, keys: [u64], edit found: [Int]) {
  require found.size == keys.size

  if @numbers is some(numbers) {
    numbers.get_all(keys, edit found)
  } else {
    for at, key in keys { found[at] = Int(key) }
  }
}

pub fn Index.bytes(self) -> Int {
  match self {
    :factors(factors) => factors.size * word_bytes
    :stored(_) => 0
    :groups(groups) => {
      words = groups.starts.size + 2 * groups.cells.size
      (groups.numbers?.peak_bytes else 0) + words * word_bytes
    }
  }
}

// Returns how many cells a join key that's in use has on average, rounded up.
pub fn Index.fan_out(self) -> Int {
  :groups(groups) = self else return 1
  var in_use = 0
  for at in 1..groups.starts.size { in_use += Int(groups.starts[at] != groups.starts[at - 1]) }
  groups.cells.size.ceil_div(max(in_use, 1))
}

// Pairs the rows with the cells that match them, and returns the number of pairs. `visit` is given
// them in batches, as output keys and two factors each. A row with no match may come with a zero.
pub inline fn Index.each_match(
  self,
  cells: [Piece],
  reader: Reader,
  visit: fn([u64], [Int], [Int]),
) -> Int {
  var found = [0; batch_size], pairs = Pairs {}, matches = 0
  reader.each_batch(cells, (keys, output_keys, values) => {
    if self is :groups(groups) {
      edit group_numbers = found[..keys.size]
      var next = Cursor { row: 0, cell: 0 }
      groups.find(keys, edit group_numbers)
      while next.row < keys.size {
        count = groups.pair(group_numbers, output_keys, values, edit next, edit pairs)
        visit(pairs.keys[..count], pairs.lefts[..count], pairs.rights[..count])
        matches += count
      }
    } else {
      edit factors = found[..keys.size]
      matches += @look_up(keys, edit factors)
      visit(output_keys, values, factors)
    }
  })

  matches
}

// Finds each key's one value, and returns how many aren't zero.
simd fn Index.look_up(self, keys: [u64], edit found: [Int]) -> Int {
  require found.size == keys.size

  match self {
    :factors(factors) => for at, key in keys { found[at] = factors[Int(key)] }
    :stored(cells) => cells.get_all(keys, edit found)
    :groups(_) => panic("a group may have several values")
  }

  found.count(value => value != 0)
}

data Pairs {
  keys: [u64; batch_size] = [0; batch_size],
  lefts: [Int; batch_size] = [0; batch_size],
  rights: [Int; batch_size] = [0; batch_size],
}

// The next row of a batch to be paired, and the next cell of its group.
data Cursor { row: Int, cell: Int }

// Pairs rows with their groups' cells until `pairs` is full. Returns the number of pairs.
fn Groups.pair(
  self,
  groups: [Int],
  keys: [u64],
  values: [Int],
  edit next: Cursor,
  edit pairs: Pairs,
) -> Int {
  require keys.size == groups.size, values.size == groups.size

  var count = 0, skipped = next.cell
  for row in next.row..groups.size {
    if groups.get(row + 8) is some(later) { @cells.prefetch(@starts[later]) }
    (key, value) = (keys[row], values[row])
    for at, cell in @cells[@starts[groups[row]] + skipped..@starts[groups[row] + 1]] {
      if count == batch_size {
        next = Cursor { row, cell: skipped + at }
        return count
      }

      (pairs.keys[count], pairs.lefts[count], pairs.rights[count]) =
        (key | cell.key, value, cell.value)
      count += 1
    }

    skipped = 0
  }

  next.row = groups.size
  count
}
