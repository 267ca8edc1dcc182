// A table's weights, summed exactly and grouped by the totals that they'd split.

import parallel
import ./blocks { Figures }
import ./cell_map { CellMap }
import ./encoding { word_bytes }
import ./index { Reader }
import ./join { Joined, Side }
import ./packing
import ./rows { Column }
import ./store { Store }
import ./writer { Writer }

// No table has enough cells for their sum to pass 120 bits.
data Term { key: u64, amount: i128 }

const amount_bytes = 16
const term_bytes = word_bytes + amount_bytes

pub type Weights {
  // The number of each join key's group, counting from 1.
  pub readonly numbers: Store,
  // Where each group begins in the other two lists, and then the end.
  starts: List<Int>,
  part_keys: List<u64>,
  amounts: List<i128>,
  // The most that was held at once to make this, including its own memory.
  pub readonly peak_bytes: Int,
}

// The weights that aren't zero under one join key, in the order of their part keys.
pub data Group { part_keys: [u64], amounts: [i128] }

// Sums away the axes that have no column in `join_columns` or `part_columns`. Those make one layout
// between them, with the parts in its low bits.
pub fn Weights.of(
  side: Side,
  join_columns: [Column],
  part_columns: [Column],
  estimated_cells: F64,
) -> Weights {
  layout = part_columns + join_columns
  axes = layout.map(column => column.axis)
  Joined { figures, columns, peak_bytes, .. } =
    join.join(side, Side.one(), axes, seed: 0, estimated_cells)
  var terms = terms_of(figures, Reader.new(columns, [], layout))
  terms_bytes = terms.size * term_bytes
  reading_bytes = figures.bytes() + terms_bytes
  _ = take figures

  parallel.sort_by_int(edit terms, term => packing.sort_key(term.key))
  sorting_bytes = 2 * terms_bytes
  add_up_digits(edit terms)

  part_mask = part_columns.sum(column => column.field.mask())
  var weights = Weights.grouped(terms, part_mask)
  weights.peak_bytes =
    max(max(peak_bytes, reading_bytes), max(sorting_bytes, terms_bytes + weights.peak_bytes))

  weights
}

// Returns a term for each digit of each figure.
fn terms_of(figures: Figures, reader: Reader) -> List<Term> {
  var terms = List<Term>()
  terms.reserve_exact(figures.size())
  for place, digit in figures.pieces() {
    worth = i128(1) << (64 * place)
    reader.each_batch(digit, (_, keys, values) => {
      for at, key in keys { terms.push(Term { key, amount: worth * values[at] }) }
    })
  }

  terms
}

// Leaves one term for each key. They have to be in order.
fn add_up_digits(edit terms: List<Term>) {
  var count = 0
  for at in 0..terms.size {
    term = terms[at]
    if count > 0 and terms[count - 1].key == term.key {
      terms[count - 1].amount += term.amount
    } else {
      terms[count] = term
      count += 1
    }
  }

  terms.truncate(count)
}

fn Weights.grouped(terms: [Term], part_mask: u64) -> Weights {
  var numbering = Writer.new(), starts = List<Int>()
  starts.reserve_exact(terms.size + 1)
  for at, term in terms {
    join_key = term.key & ~part_mask
    if at == 0 or join_key != (terms[at - 1].key & ~part_mask) {
      starts.push(at)
      numbering.add(join_key, starts.size)
    }
  }

  starts.push(terms.size)
  (cells, scratch_bytes) = numbering.finish()
  numbers = CellMap.of(cells)
  peak_bytes = scratch_bytes + numbers.peak_bytes + list_bytes(terms.size)
  Weights {
    numbers: Store.of(numbers),
    starts,
    part_keys: terms.map(term => term.key & part_mask),
    amounts: terms.map(term => term.amount),
    peak_bytes,
  }
}

// `starts` has room for each weight to be a group of its own.
fn list_bytes(count: Int) -> Int {
  (count + 1) * word_bytes + count * (word_bytes + amount_bytes)
}

pub fn Weights.bytes(self) -> Int { @numbers.bytes() + list_bytes(@amounts.size) }

// Returns how many weights a group has on average, rounded up.
pub fn Weights.fan_out(self) -> Int { @amounts.size.ceil_div(max(@starts.size - 1, 1)) }

pub fn Weights.group(self, number: Int) -> Group {
  (start, end) = (@starts[number - 1], @starts[number])
  Group { part_keys: @part_keys[start..end], amounts: @amounts[start..end] }
}
