type Bits = Int where 0 <= it < 64

test "a cell reads back from the encoding that fits it" (
  key: u64,
  value: Int,
  key_shift: Bits,
  value_shift: Bits,
) {
  cell = Cell { key: key >> key_shift, value: value >> value_shift }
  encoding = fitting(cell.key, magnitude(cell.value))
  var words = [u64(0); 2]
  encoding.write(edit words, 0, cell)
  expect encoding.can_hold(cell) and encoding.read(words, 0) == cell
}

test "a narrow cell can use all of its 64 bits, and no more" {
  key: u64 = (1 << 40) - 1
  narrow = fitting(key, magnitude(-(1 << 23)))
  expect narrow.step() == 1 and fitting(key, magnitude(1 << 23)) == wide
  for value in [-(1 << 23), (1 << 23) - 1] { expect narrow.can_hold(Cell { key, value }) }
  for value in [-(1 << 23) - 1, 1 << 23] { expect not narrow.can_hold(Cell { key, value }) }
  expect not narrow.can_hold(Cell { key: key + 1, value: 1 })
}
