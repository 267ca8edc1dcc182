import sim

// Stet can't give a record's size, so the memory figures have those written out.
pub fn expect_item_bytes<T>(bytes: Int, make: fn() -> T) {
  allocated = sim.bytes_allocated(() => { expect List.filled_by(1000, _ => make()).size == 1000 })
  expect allocated / 1000 == bytes
}
