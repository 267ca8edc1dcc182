test "a long run of calls gives the plain version's tables and refusals" (
  seed: u64,
  max_cells: u8,
) {
  set_time_limit(120s)
  _ = run(seed, max_cells)
}
