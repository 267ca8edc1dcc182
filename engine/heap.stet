// Cautious counts of the memory that texts and lists take. They depend only on sizes, so they're
// the same on every machine.

// The room that a Text or a List takes inside another value, apart from its contents.
pub const handle_bytes = 24

// The allocator rounds a small block up by as much as a quarter, and gives a large one a header.
pub fn block(size: Int) -> Int {
  if size == 0 { 0 } else { size + min(size / 4, 256) + 16 }
}

// For a list that was made at its full size.
pub fn list(count: Int, item_bytes: Int) -> Int { block(count * item_bytes) }

// For a list that has been pushed to, whose room starts at four items and doubles when it's full.
pub fn grown_list(count: Int, item_bytes: Int) -> Int {
  if count == 0 { 0 } else { list(max(2 * count, 4), item_bytes) }
}
