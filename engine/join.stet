// A hash join that multiplies the cells that match, and adds up the products by their output keys.

import splitmix
import ./blocks { Figures }
import ./index { Index, Reader }
import ./pieces { Piece }
import ./rows { Column, has_axis }
import ./store { Store }
import ./summing { Scan, Summed }
import ./encoding

// One side of a join. Its values are in the form that Sums uses, with cells for each digit.
pub data Side {
  digits: List<List<Piece>>,
  columns: List<Column>,
  // At most this many of its cells have labels that are all matched.
  size: Int,
  // The map that the cells are in, if they're a table's.
  store: read Store? = none,
}

pub fn Side.of(figures: Figures, take columns: List<Column>) -> Side {
  Side { digits: figures.pieces(), columns, size: figures.size() }
}

const one_words: [u64; 2] = [0, 1]

// To sum a table on its own is to join it with the number 1.
pub fn Side.one() -> Side {
  Side { digits: [[Piece { words: one_words, encoding: encoding.wide }]], columns: [], size: 1 }
}

// `peak_bytes` is the most that the join held, including its index and its result.
pub data Joined {
  figures: Figures,
  columns: List<Column>,
  products: Int,
  index_bytes: Int,
  peak_bytes: Int,
}

// Joins on every axis that both sides have, and sums away those that aren't in `axes`. `seed` has
// to differ from those of the joins that made the sides.
//
// Making room for the estimated cells at the start saves growing. An estimate can be far too high,
// so it's only believed up to the number of cells that go in.
pub fn join(left: Side, right: Side, axes: [Int], seed: u64, estimated_cells: F64 = 0.0) -> Joined {
  from constants

  room = estimated_cells.to_int_clamped(0, left.size + right.size)
  if indexes_left(left.size, right.size) {
    probe(right, left, axes, seed, room)
  } else {
    probe(left, right, axes, seed, room)
  }
}

// Whether a join of sides with this many cells indexes the left one, and scans the right.
pub fn indexes_left(left_size: Int, right_size: Int) -> Bool { left_size < right_size }

fn probe(scanned: Side, indexed: Side, axes: [Int], seed: u64, room: Size) -> Joined {
  from constants

  added = indexed.columns.filter(column => not has_axis(scanned.columns, column.axis))
  output = rows.laid_out((added + scanned.columns).filter(column => axes.has(column.axis)))
  var seeds = splitmix.mix(seed)
  (indexes, join_columns) = indexed.indexes(scanned, output, splitmix.next(edit seeds))
  scan = Scan {
    digits: scanned.digits,
    columns: scanned.columns,
    size: scanned.size,
    indexes,
    join: join_columns,
    output,
    seed: splitmix.next(edit seeds),
    room,
  }

  Summed { figures, products, scratch_bytes } = scan.sum()
  index_bytes = indexes.sum(index => index.bytes())
  peak_bytes = index_bytes + scratch_bytes + figures.bytes()
  Joined { figures, columns: output, products, index_bytes, peak_bytes }
}

// Returns an index for each digit, and the layout of their join keys.
fn Side.indexes(self, scanned: Side, output: [Column], seed: u64) -> (List<Index>, List<Column>) {
  from self

  common = rows.laid_out(@columns.filter(column => has_axis(scanned.columns, column.axis)))
  key_bits = rows.key_bits(common)
  is_direct = index.is_direct(key_bits, @size)
  has_only_keys = common.size == @columns.size

  // If most of a table's cells are unmatched, an index of the rest is worth making.
  if has_only_keys and not is_direct and @store is some(cells) and 2 * @size >= cells.size() {
    return ([:stored(cells)], @columns)
  }

  added = output.filter(column => not has_axis(common, column.axis))
  reader = Reader.new(@columns, common, added)
  indexes = @digits.map(cells => {
    if has_only_keys and is_direct {
      Index.of_factors(cells, reader, key_bits)
    } else {
      Index.of_groups(cells, reader, key_bits, if is_direct { none } else { seed })
    }
  })

  (indexes, common)
}
