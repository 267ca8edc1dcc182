import ./pieces

fn written(cells: [Cell]) -> List<Cell> {
  var writer = Writer.new(), found = List<Cell>()
  for cell in cells { writer.add(cell.key, cell.value) }
  (made, _) = writer.finish()
  pieces.each_cell(blocks.pieces_of(made), (key, value) => found.push(Cell { key, value }))
  found
}

test "the cells that aren't zero come out as they went in" (cells: List<Cell>) {
  expect written(cells) == cells.filter(cell => cell.value != 0)
}

test "no cell is lost between blocks" {
  count = each(block_cells - 1, block_cells, 2 * block_cells + 1)
  cells =
    List.filled_by(count, n => Cell { key: u64(n), value: if n == 9000 { 1 << 62 } else { -1 } })
  expect written(cells) == cells
}
