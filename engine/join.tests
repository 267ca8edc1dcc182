import ./cell_map { CellMap }
import ./packing { Field }

const low = Field { shift: 0, bits: 8 }
const high = Field { shift: 8, bits: 8 }

// A matrix has its row in the high field, and its column in the low one.
fn key(row: Int, column: Int) -> u64 { high.pack(row) | low.pack(column) }

fn figures_of(digits: [CellMap]) -> Figures {
  var figures = Figures.new()
  for place, digit in digits {
    figures.add(place, blocks.Block.of([digit.slots()], key => key))
  }

  figures
}

fn matrix_side(figures: Figures, row_axis: Int, translation: [Int]? = none) -> Side {
  Side.of(figures, [
    Column { axis: row_axis, label_count: 30, field: high, translation },
    Column { axis: row_axis + 1, label_count: 30, field: low },
  ])
}

// Returns the product in the layout that `key` gives, and the number of multiplications.
fn matrix_product(left: CellMap, right: CellMap, translation: [Int]? = none) -> (CellMap, Int) {
  (left_figures, right_figures) = (figures_of([left]), figures_of([right]))
  joined =
    join(matrix_side(left_figures, 0), matrix_side(right_figures, 1, translation), [0, 2], seed: 0)
  fields = joined.columns.sorted_by(column => column.axis).map(column => column.field)
  cells = blocks.Block.of(blocks.pieces_of(joined.figures.digits[0]), packed => {
    key(fields[0].unpack(packed), fields[1].unpack(packed))
  })

  expect joined.figures.digits.size == 1
  (CellMap.of([cells]), joined.products)
}

type Few = u8 where it < 4

fn matrix(cells: [(Few, Few, i8)]) -> CellMap {
  var map = CellMap.new(0)
  for (row, column, value) in cells { map.set(key(row, column), value) }
  map
}

test "a join multiplies matrices" (
  left_cells: List<(Few, Few, i8)>,
  right_cells: List<(Few, Few, i8)>,
) {
  left = matrix(left_cells)
  right = matrix(right_cells)
  (product, _) = matrix_product(left, right)
  for row in 0..4 {
    for column in 0..4 {
      var total = 0
      for k in 0..4 { total += left.get(key(row, k)) * right.get(key(k, column)) }
      expect product.get(key(row, column)) == total
    }
  }
}

test "coordinates are translated, and unmatched ones are left out" {
  left = matrix([(0, 0, 2), (0, 1, 3)])
  right = matrix([(0, 0, 10), (1, 1, 100), (2, 2, 7)])
  translation = [1, rows.unmatched, 0] + List.filled_by(28, n => n + 2)
  (product, products) = matrix_product(left, right, translation)
  expect products == 2
  expect product.size == 2 and product.get(key(0, 0)) == 30 and product.get(key(0, 2)) == 14
}

test "no product is lost between batches" {
  var ones = CellMap.new(0)
  for n in 0..900 { ones.set(key(n / 30, n % 30), 1) }
  (product, products) = matrix_product(ones, ones)
  expect products == 27_000
  expect product.size == 900
  pieces.each_cell([product.slots()], (_, value) => { expect value == 30 })
}

test "digits are multiplied place by place" {
  // (2 + 3 * 2^64) * (5 + 7 * 2^64)
  digits = [2, 3, 5, 7].map(n => matrix([(0, 0, i8(n))]))
  (left, right) = (figures_of(digits[..2]), figures_of(digits[2..]))
  joined = join(Side.of(left, []), Side.of(right, []), [], seed: 0)
  expect joined.figures.digits.map(digit => CellMap.of(digit).get(0)) == [10, 29, 21]
}

test "an estimate that's far too high doesn't take far too much memory" {
  cells = figures_of([matrix([(0, 0, 1), (1, 1, 1)])])
  joined = join(matrix_side(cells, 0), matrix_side(cells, 1), [0, 2], seed: 0, 1.0e30)
  expect joined.peak_bytes == joined.index_bytes + 8 * 16 + joined.figures.bytes()
}
