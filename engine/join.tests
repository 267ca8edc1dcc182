import ./packing { Field }

const low = Field { shift: 0, bits: 8 }
const high = Field { shift: 8, bits: 8 }

// A matrix has its row in the high field, and its column in the low one.
fn key(row: Int, column: Int) -> u64 { high.pack(row) | low.pack(column) }

fn matrix_product(left: CellMap, right: CellMap, translation: [Int]? = none) -> Joined {
  join(
    Side.of([left], [Column { source: high, output: high }, Column { source: low, join: low }]),
    Side.of(
      [right],
      [Column { source: high, translation, join: low }, Column { source: low, output: low }],
    ),
  )
}

type Few = u8 where it < 4

fn matrix(cells: [(Few, Few, i8)]) -> CellMap {
  var map = CellMap.new(0)
  for (row, column, value) in cells { map.set(key(row, column), value) }
  map
}

test "a join multiplies matrices" (
  left_cells: List<(Few, Few, i8)>,
  right_cells: List<(Few, Few, i8)>,
) {
  left = matrix(left_cells)
  right = matrix(right_cells)
  product = matrix_product(left, right).sums.into_ints()
  for row in 0..4 {
    for column in 0..4 {
      var total = 0
      for k in 0..4 { total += left.get(key(row, k)) * right.get(key(k, column)) }
      expect product.get(key(row, column)) == total
    }
  }
}

test "coordinates are translated, and unmatched ones are left out" {
  left = matrix([(0, 0, 2), (0, 1, 3)])
  right = matrix([(0, 0, 10), (1, 1, 100), (2, 2, 7)])
  joined = matrix_product(left, right, [1, rows.unmatched, 0])
  expect joined.products == 2
  product = joined.sums.into_ints()
  expect product.size == 2 and product.get(key(0, 0)) == 30 and product.get(key(0, 2)) == 14
}

test "no product is lost between batches" {
  var ones = CellMap.new(0)
  for n in 0..900 { ones.set(key(n / 30, n % 30), 1) }
  joined = matrix_product(ones, ones)
  expect joined.products == 27_000
  product = joined.sums.into_ints()
  expect product.size == 900
  pieces.each_cell([product.slots()], (_, value) => { expect value == 30 })
}

test "digits are multiplied place by place" {
  // (2 + 3 * 2^64) * (5 + 7 * 2^64)
  digits = [2, 3, 5, 7].map(n => matrix([(0, 0, i8(n))]))
  joined = join(Side.of(digits[..2], []), Side.of(digits[2..], []))
  expect joined.sums.digits.map(digit => digit.get(0)) == [10, 29, 21]
}

test "an estimate that's far too high doesn't take far too much memory" {
  cells = [matrix([(0, 0, 1), (1, 1, 1)])]
  side = Side.of(cells, [])
  expect join(side, side, estimated_cells: 1.0e30).sums.peak_bytes() == (8 + 4) * cell_bytes
}
