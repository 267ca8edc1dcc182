// A hash join that multiplies the cells that match, and adds up the products by their output keys.

import splitmix
import ./blocks { Figures }
import ./cell_map { CellMap }
import ./encoding { Cell }
import ./pieces { Piece, batch_size }
import ./rows { Column, Row, each_batch }
import ./sums { Sums, Term }

const cell_bytes = 16

// One side of a join. Its values are in the form that Sums uses, with cells for each digit.
pub data Side { digits: List<List<Piece>>, size: Int, seed: u64, columns: List<Column> }

pub fn Side.of(figures: Figures, seed: u64, take columns: List<Column>) -> Side {
  Side {
    digits: figures.digits.map(digit => blocks.pieces_of(digit)),
    size: figures.size(),
    seed,
    columns,
  }
}

// `peak_bytes` is the most that the join held, including its index and its result. `seed` is that
// of the order that the figures are in.
pub data Joined { figures: Figures, seed: u64, products: Int, index_bytes: Int, peak_bytes: Int }

// A dimension that's on both sides and in the output can have an output field on either or both.
//
// Making room for the estimated cells at the start saves growing. An estimate can be far too high,
// so it's only believed up to the number of cells that go in.
pub fn join(left: Side, right: Side, estimated_cells: F64 = 0.0) -> Joined {
  room = estimated_cells.to_int_clamped(0, left.size + right.size)
  if left.size < right.size { probe(right, left, room) } else { probe(left, right, room) }
}

fn probe(scanned: Side, indexed: Side, room: Size) -> Joined {
  // The index and the sums are filled from both sides' slots, so they need seeds that neither has.
  var seeds = scanned.seed +% splitmix.mix(indexed.seed)
  seed = splitmix.next(edit seeds)
  var sums = Sums.new(seed, room), products = 0, index_bytes = 0
  for indexed_place, indexed_digit in indexed.digits {
    index = Index.new(indexed_digit, indexed.columns, splitmix.next(edit seeds))
    index_bytes = max(index_bytes, index.bytes())
    for scanned_place, scanned_digit in scanned.digits {
      each_batch(scanned_digit, scanned.columns, batch => {
        products += index.multiply(batch, indexed_place + scanned_place, edit sums)
      })
    }
  }

  var figures = Figures.new()
  sums.copy_to(edit figures)
  peak_bytes = index_bytes + sums.peak_bytes() + figures.bytes()
  Joined { figures, seed, products, index_bytes, peak_bytes }
}

// Rows that are grouped by their join keys. `groups` has each row's output key and value, with a
// zero value before and after each group, and `starts` has the position of each group's first row.
// A key that isn't in `starts` reads as position 0, which is an empty group.
type Index { starts: CellMap, groups: List<Cell> }

simd fn Index.new(cells: [Piece], columns: [Column], seed: u64) -> Index {
  // This is a counting sort. `starts` holds each group's size, then its end, and then its start.
  var starts = CellMap.new(seed, 0, encoding.wide)
  each_batch(cells, columns, batch => {
    for at, row in batch {
      starts.prefetch_ahead(batch, at, later => later.join_key)
      starts.update(row.join_key, size => size + 1)
    }
  })

  var end = 0
  starts.replace_values(size => {
    end += 1 + size
    end
  })

  var groups = List.filled(end + 1, Cell { key: 0, value: 0 })
  each_batch(cells, columns, batch => {
    for at, row in batch {
      starts.prefetch_ahead(batch, at, later => later.join_key)
      starts.update(row.join_key, start => {
        groups[start - 1] = Cell { key: row.output_key, value: row.value }
        start - 1
      })
    }
  })

  Index { starts, groups }
}

// This is also its peak, since `groups` outweighs any slots that `starts` has outgrown.
fn Index.bytes(self) -> Int { @starts.bytes() + @groups.size * cell_bytes }

// Adds the product of each row with each of its matches to the sums, and returns how many there
// were.
fn Index.multiply(self, batch: [Row], place: Size, edit sums: Sums) -> Int {
  var starts = [0; batch_size]
  for at, row in batch {
    @starts.prefetch_ahead(batch, at, later => later.join_key)
    starts[at] = @starts.get(row.join_key)
    @groups.prefetch(starts[at])
  }

  var terms = [Term { key: 0, left: 0, right: 0 }; batch_size], pending = 0, products = 0
  for at, row in batch {
    for other in @groups[starts[at]..] {
      if other.value == 0 { break }
      terms[pending] = Term { key: row.output_key | other.key, left: row.value, right: other.value }
      pending += 1
      if pending == batch_size {
        sums.add_all(place, terms)
        products += pending
        pending = 0
      }
    }
  }

  sums.add_all(place, terms[..pending])
  products + pending
}
