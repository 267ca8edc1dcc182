test "random accounts give the plain version's answers" (seed: u64, max_cells: u8) {
  set_time_limit(120s)
  _ = compare(seed, max_cells)
}
