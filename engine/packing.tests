test bits_for {
  0   => 0
  1   => 0
  2   => 1
  256 => 8
  257 => 9
}

test "all 64 bits can be used, and a dimension of one label still fits after them" {
  fields = try tight_fields([1 << 32, 1 << 32, 1])
  key = fields[0].pack(5) | fields[1].pack((1 << 32) - 1) | fields[2].pack(0)
  expect fields.map(field => field.unpack(key)) == [5, (1 << 32) - 1, 0]
  expect tight_fields([1 << 32, 1 << 32, 2]) is none
}

test "the dimension that's growing is on top, with the spare bits" {
  expect (try open_fields([4, 3, 8], 1))
    == [Field { shift: 0, bits: 2 }, Field { shift: 5, bits: 56 }, Field { shift: 2, bits: 3 }]

  expect (try open_fields([1 << 40, 2], 1)).map(field => field.bits) == [40, 24]
}

test "open fields hold every label whenever tight ones do" (counts: List<u16>, growing: u8) {
  sizes = counts.map(count => Size(count)) + [0]
  open = open_fields(sizes, growing % sizes.size)
  expect (open is none) == (tight_fields(sizes) is none)
  expect (open is none) == not fits(sizes, size => size)
  if open is some(fields) {
    for at, size in sizes { expect size == 0 or fields[at].can_hold(size - 1) }
  }
}
