import ./cell_map { CellMap }
import ./packing { Field }

const low = Field { shift: 0, bits: 16 }
const high = Field { shift: 16, bits: 16 }

fn cells_of(made: [Block]) -> List<(u64, Int)> {
  var cells = List<(u64, Int)>()
  pieces.each_cell(blocks.pieces_of(made), (key, value) => cells.push((key, value)))
  cells.sorted()
}

// Multiplies each cell of a matrix by a factor for its row, and swaps its row and its column.
fn scaled(cells: CellMap, translation: [Int], factors: [Int]) -> Scanned {
  label_count = Size(translation.count(shared => shared != rows.unmatched))
  row = Column { axis: 0, label_count, field: low }
  column = Column { axis: 1, label_count: 1 << 16, field: high }
  side = Side {
    digits: [[cells.slots()]],
    columns: [Column { ..row, field: high, translation }, Column { ..column, field: low }],
    size: cells.size,
  }

  var map = CellMap.new(0)
  for shared, factor in factors { map.set(u64(shared), factor) }
  store = Store.of(map)
  Lookup { map: store, join: [row], output: [row, column] }.scan(
    side,
    (edit outbox, key, value, factor) => { outbox.made.add(key, value * factor) },
  )
}

test "each cell is either visited with its match, or kept under its own key" {
  set_time_limit(120s)

  // With one label that's matched, the filter picks cells by their bits.
  translation = each([1, rows.unmatched, 2, 0].list(), [rows.unmatched, 0, rows.unmatched].list())
  factors = [10, 100, 0]
  var cells = CellMap.new(0), made = List<(u64, Int)>(), unmatched = List<(u64, Int)>()
  for column in 0..each(3, 20_000) {
    for row, shared in translation {
      (key, value) = (high.pack(row) | low.pack(column), column + 1)
      cells.set(key, value)
      if shared == rows.unmatched or factors[shared] == 0 {
        unmatched.push((key, value))
      } else {
        made.push((high.pack(column) | low.pack(shared), value * factors[shared]))
      }
    }
  }

  scanned = scaled(cells, translation, factors)
  expect cells_of(scanned.made) == made.sorted() and scanned.faults.is_empty()
  expect cells_of(scanned.unmatched) == unmatched.sorted()
  expect scanned.peak_bytes > cells.size * 8
}
