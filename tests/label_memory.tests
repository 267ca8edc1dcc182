// Compares the figures for slots and labels with what the heap really held.

import runtime
import sparsetable { Memory, Table, contract }
import tasks

// The small buffers that the figures may leave out.
const buffer_bytes = 32_000

fn reported_for_table(table: Table) -> Int { table.bytes() }

fn reported_for_call(memory: Memory) -> Int { memory.peak_bytes }

fn bytes_left() -> Int {
  runtime.read(:memory_left) else panic("the task has a limit")
}

fn expect_table_reported(make: concurrent fn() -> Table fails sparsetable.Problem) {
  (held, reported) = tasks.isolated(tasks.Limits { memory: 1 << 30 }, f: () => {
    before = bytes_left()
    table = make()
    (before - bytes_left(), reported_for_table(table))
  })

  expect held <= reported + buffer_bytes
}

// The test fails if the call needs more than it reported.
fn expect_call_reported(tables: [read Table], keep: [Str]) {
  memory = contract(tables, keep).memory
  limits = tasks.Limits { memory: reported_for_call(memory) + buffer_bytes }
  expect tasks.isolated(limits, f: () => contract(tables, keep).memory) == memory
}

fn firm(number: Int) -> Text { "F{number.zero_pad(7)}" }

fn firms_table() -> Table {
  var table = Table.new(["firm"])
  for n in 0..100_000 { table.add([firm(n)], 1) }
  table
}

test "a table of 100,000 firms holds no more than it reports" {
  set_time_limit(120s)
  expect_table_reported(firms_table)
}

test "multiplying it by itself holds no more than is recorded" {
  set_time_limit(120s)
  firms = firms_table()
  expect_call_reported([firms, firms], ["firm"])
}
