import sim

fn wide_words(cells: [Cell]) -> List<u64> {
  cells.flat_map(cell => [cell.key, u64.wrap(cell.value)])
}

fn cells_of(all: [Piece]) -> List<Cell> {
  var cells = List<Cell>()
  pieces.each_cell(all, (key, value) => cells.push(Cell { key, value }))
  cells
}

fn expect_grouped_by_remainder(cells: [Cell], expected: Int) {
  words = wide_words(cells)
  grouped = group(
    [Piece { words, encoding: encoding.wide }],
    Pick {},
    expected,
    5,
    (edit keys, edit _values, edit groups) => {
      for at, key in keys { groups[at] = u16(key % 5) }
      keys.size
    },
  )

  for number in 0..5 {
    members = cells.filter(cell => cell.value != 0 and cell.key % 5 == u64(number))
    expect cells_of(grouped.pieces(number)) == members and grouped.sizes[number] == members.size
  }
}

test "each cell goes to its group, and keeps its place among the others" (cells: List<Cell>) {
  expect_grouped_by_remainder(cells, cells.size)
}

test "many cells are grouped in several lanes and runs, however many were expected" {
  cells = List.filled_by(40_000, n => Cell {
    key: u64(n * n),
    value: if n == 777 { Int.min_value() } else { n % 7 - 3 },
  })

  expect pieces.lanes_for(2 * cells.size) > 1
  expect_grouped_by_remainder(cells, each(0, cells.size))
}

test "its bytes are all that it asked the heap for, apart from its lists of runs" {
  words = wide_words(List.filled_by(100_000, n => Cell { key: u64(n), value: n + 1 }))
  var bytes = 0
  allocated = sim.bytes_allocated(() => {
    bytes = group(
      [Piece { words, encoding: encoding.wide }],
      Pick {},
      100_000,
      512,
      (edit keys, edit _values, edit groups) => {
        for at, key in keys { groups[at] = u16(key % 512) }
        keys.size
      },
    ).bytes
  })

  expect bytes <= allocated < bytes + 16_000
}
