// Compares what a table reports with what the heap really holds for it.

import runtime
import sparsetable { Problem, Table }
import tasks
import ./checks { check }

fn bytes_left() -> Int {
  runtime.read(:memory_left) else panic("the task has a limit")
}

// Checks that `label_bytes()` covers all that the table holds besides its slots, and is at most
// twice that plus `slack`.
//
// The allocator keeps some free pages, which count as used. So the heap grows by at least what a
// table holds, and gets back at most that when the table is dropped.
pub fn check_table_reported(
  make: concurrent fn() -> Table fails Problem,
  slack: Int,
  seed: u64? = none,
) {
  (least, reported, most) = tasks.isolated(tasks.Limits { memory: 1 << 30 }, f: () => {
    before = bytes_left()
    table = make()
    (loaded, slots, labels) = (bytes_left(), table.bytes(), table.label_bytes())
    _ = take table
    (bytes_left() - loaded - slots, labels, before - loaded - slots)
  })

  check(reported >= least, "a table reports {reported} bytes, and holds at least {least}", seed)
  check(reported <= 2 * most + slack, "a table reports {reported} bytes, and holds {most}", seed)
}
