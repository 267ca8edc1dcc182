import sim
import ./packing { Field }

const cell_count = 6000
const key_bits = 13

// Cell n has the join key n, and no other coordinate.
const words = List.filled_by(2 * cell_count, at => u64(at / 2 + at % 2))

fn reader() -> Reader {
  columns = [Column { axis: 0, label_count: cell_count, field: Field { shift: 0, bits: key_bits } }]
  Reader.new(columns, columns, [])
}

test "an index whose keys are their own hashes counts all that it asked the heap for" {
  (cells, rows) = ([Piece { words, encoding: encoding.wide }], reader())
  has_groups = each(false, true)
  var bytes = 0
  allocated = sim.bytes_allocated(() => {
    index = if has_groups {
      Index.of_groups(cells, rows, key_bits, none)
    } else {
      Index.of_factors(cells, rows, key_bits)
    }

    bytes = index.bytes()
  })

  expect bytes == allocated
}

test "an index with a hash table counts that at its largest, while it was doubling" {
  (cells, rows) = ([Piece { words, encoding: encoding.wide }], reader())
  var bytes = 0
  allocated =
    sim.bytes_allocated(() => { bytes = Index.of_groups(cells, rows, key_bits, 1).bytes() })

  // 6,000 keys need 8,192 slots. Each has a start and a cell, and there are two more starts.
  expect bytes == (4096 + 8192 + 3 * cell_count + 2) * word_bytes

  // The rest is the smaller tables, which had been freed, and what it takes to refill them.
  expect bytes <= allocated < bytes + 2 * 4096 * word_bytes
}
