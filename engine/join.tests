import ./packing { Field }

const low = Field { shift: 0, bits: 8 }
const high = Field { shift: 8, bits: 8 }

// A matrix has its row in the high field, and its column in the low one.
fn key(row: Int, column: Int) -> u64 { high.pack(row) | low.pack(column) }

fn figures_of(digits: [CellMap]) -> Figures {
  var figures = Figures.new()
  for place, digit in digits {
    figures.add(place, blocks.Block.of([digit.slots()], key => key))
  }

  figures
}

fn matrix_product(left: CellMap, right: CellMap, translation: [Int]? = none) -> Joined {
  (left_figures, right_figures) = (figures_of([left]), figures_of([right]))
  join(
    Side.of(left_figures, 0, [
      Column { source: high, output: high },
      Column { source: low, join: low },
    ]),
    Side.of(right_figures, 0, [
      Column { source: high, translation, join: low },
      Column { source: low, output: low },
    ]),
  )
}

type Few = u8 where it < 4

fn matrix(cells: [(Few, Few, i8)]) -> CellMap {
  var map = CellMap.new(0)
  for (row, column, value) in cells { map.set(key(row, column), value) }
  map
}

test "a join multiplies matrices" (
  left_cells: List<(Few, Few, i8)>,
  right_cells: List<(Few, Few, i8)>,
) {
  left = matrix(left_cells)
  right = matrix(right_cells)
  product = CellMap.of(matrix_product(left, right).figures.into_ints())
  for row in 0..4 {
    for column in 0..4 {
      var total = 0
      for k in 0..4 { total += left.get(key(row, k)) * right.get(key(k, column)) }
      expect product.get(key(row, column)) == total
    }
  }
}

test "coordinates are translated, and unmatched ones are left out" {
  left = matrix([(0, 0, 2), (0, 1, 3)])
  right = matrix([(0, 0, 10), (1, 1, 100), (2, 2, 7)])
  joined = matrix_product(left, right, [1, rows.unmatched, 0])
  expect joined.products == 2
  product = CellMap.of(joined.figures.into_ints())
  expect product.size == 2 and product.get(key(0, 0)) == 30 and product.get(key(0, 2)) == 14
}

test "no product is lost between batches" {
  var ones = CellMap.new(0)
  for n in 0..900 { ones.set(key(n / 30, n % 30), 1) }
  joined = matrix_product(ones, ones)
  expect joined.products == 27_000
  product = CellMap.of(joined.figures.into_ints())
  expect product.size == 900
  pieces.each_cell([product.slots()], (_, value) => { expect value == 30 })
}

test "digits are multiplied place by place" {
  // (2 + 3 * 2^64) * (5 + 7 * 2^64)
  digits = [2, 3, 5, 7].map(n => matrix([(0, 0, i8(n))]))
  (left, right) = (figures_of(digits[..2]), figures_of(digits[2..]))
  joined = join(Side.of(left, 0, []), Side.of(right, 0, []))
  expect joined.figures.digits.map(digit => CellMap.of(digit).get(0)) == [10, 29, 21]
}

test "an estimate that's far too high doesn't take far too much memory" {
  cells = figures_of([matrix([(0, 0, 1), (1, 1, 1)])])
  side = Side.of(cells, 0, [])
  expect join(side, side, estimated_cells: 1.0e30).peak_bytes == (4 + 4 + 8) * cell_bytes + 8
}
