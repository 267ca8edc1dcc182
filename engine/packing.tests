test bits_for {
  0   => 0
  1   => 0
  2   => 1
  256 => 8
  257 => 9
}

test "all 64 bits can be used, and a dimension of one label still fits after them" {
  fields = try tight_fields([1 << 32, 1 << 32, 1])
  key = fields[0].pack(5) | fields[1].pack((1 << 32) - 1) | fields[2].pack(0)
  expect fields.map(field => field.unpack(key)) == [5, (1 << 32) - 1, 0]
  expect tight_fields([1 << 32, 1 << 32, 2]) is none
}

test "spare bits are shared out" {
  expect (try roomy_fields([0, 0, 0, 0])).map(field => field.bits) == [16, 16, 16, 16]
  expect (try roomy_fields([1 << 40, 2])).map(field => field.bits) == [51, 12]
  expect (try roomy_fields([])).is_empty()
}

test "roomy fields hold every label whenever tight ones do" (counts: List<u16>) {
  sizes = counts.map(count => Size(count))
  expect (roomy_fields(sizes) is none) == (tight_fields(sizes) is none)
  if roomy_fields(sizes) is some(fields) {
    for at, size in sizes { expect size == 0 or fields[at].can_hold(size - 1) }
  }
}
