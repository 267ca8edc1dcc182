test "random divisions give the plain version's answers" (seed: u64, max_cells: u8) {
  set_time_limit(120s)
  _ = compare_divide(seed, max_cells)
}

test "random apportionments give the plain version's answers" (seed: u64, max_cells: u8) {
  set_time_limit(120s)
  _ = compare_apportion(seed, max_cells)
}
