type Position = u8 where it < 128
data Addition { position: Position, left: Int, right: i8 }

fn cells_of(take block: Block) -> Map<u64, Int> {
  var cells = Map<u64, Int>()
  pieces.each_cell(blocks.pieces_of([block]), (key, value) => { cells[key] = value })
  cells
}

test "dense sums are exact, or say that they aren't" (range: u32, additions: List<Addition>) {
  first_key = u64(range) << 32
  var sums = DenseSums.new(7), model = Map<u64, Int>()
  for each in additions {
    key = first_key + each.position
    product = i128(each.left) * each.right
    total = product + (model.get(key) else 0)
    fits = Int.of(product) is not none and Int.of(total) is not none
    expect sums.add_all(first_key, [key], [each.left], [each.right]) == fits
    if fits {
      model[key] = Int(total)
    } else {
      sums.clear()
      model.clear()
    }
  }

  model.retain((_, value) => value != 0)
  expect cells_of(sums.drain(first_key)) == model
  expect sums.drain(first_key).size() == 0
}
