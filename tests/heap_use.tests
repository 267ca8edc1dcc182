// Compares the figures for slots and labels with what the heap really held.
// test/random_heap_use.stet does the same for random tables and contractions, in a built program.

import sim
import sparsetable { apportion, contract }
import ./helpers { borrowed, table_of }

// The small buffers that the figures may leave out.
const buffer_bytes = 32_000

fn expect_table_reported(make: concurrent fn() -> Table fails Problem) {
  expect check_table_reported(make, buffer_bytes) succeeds
}

// The test fails if the call needs more than it recorded, or under half of its figure for labels.
fn expect_call_reported(tables: [read Table], keep: [Str]) {
  memory = contract(tables, keep).memory
  enough = tasks.Limits { memory: memory.peak_bytes + memory.label_bytes + buffer_bytes }
  expect tasks.isolated(enough, f: () => contract(tables, keep).memory) == memory

  sim.allow_panics(1)
  too_little = tasks.Limits { memory: memory.label_bytes / 2 }
  expect tasks.isolated(too_little, f: () => contract(tables, keep).memory) fails tasks.StopReport {
    reason: :memory,
    ..,
  }
}

fn firm(number: Int) -> Text { "F{number.zero_pad(7)}" }

fn firms_table() -> Table {
  var table = Table.new(["firm"])
  for n in 0..100_000 { table.add([firm(n)], 1) }
  table
}

test "a table of 100,000 firms holds no more than it reports" {
  set_time_limit(120s)
  expect_table_reported(firms_table)
}

test "labels are counted apart from the slots, and still are once their figures have canceled" {
  set_time_limit(120s)
  var firms = firms_table()
  loaded = firms.label_bytes()
  expect firms.bytes() == 2_097_152 and 800_000 <= loaded <= 40_000_000
  for n in 0..100_000 { firms.add([firm(n)], -1) }
  expect firms.size() == 0 and firms.label_bytes() == loaded
}

test "multiplying 100,000 firms by themselves holds no more than is recorded" {
  set_time_limit(120s)
  firms = firms_table()
  answer = contract([firms, firms], ["firm"])
  expect answer.memory.label_bytes >= answer.table.label_bytes() >= 800_000
  expect_call_reported([firms, firms], ["firm"])
}

test "an empty table or answer holds no more than it reports for its dimensions" {
  names = List.filled_by(each(1, 2, 3, 5, 1000), n => "d{n}")
  dimensions = borrowed(names)
  expect_table_reported(() => Table.new(dimensions))
  expect_table_reported(() => contract([Table.new(dimensions)], dimensions).table)
}

// Has a weight of 1 for each of 1,000 industries in each of 200 regions.
fn even_weights() -> Table {
  var weights = Table.new(["industry", "region"])
  for n in 0..200_000 { weights.add(["{n / 200}", "{n % 200}"], 1) }
  weights
}

// Returns the number of parts. The test fails if the call needs more than it recorded, plus 64 KB.
fn parts_within_record(totals: Table, weights: Table, over: [Str]) -> Int {
  memory = apportion(totals, weights, over).memory
  enough = tasks.Limits { memory: memory.peak_bytes + memory.label_bytes + 64_000 }
  tasks.isolated(enough, f: () => apportion(totals, weights, over).table.size())
}

// At the peak, the summed weights and the room for splitting each take megabytes, so a record that
// left out either would be too low.
test "splitting one total 200,000 ways holds no more than is recorded" {
  set_time_limit(120s)
  total = table_of("", ["300000"])
  expect parts_within_record(total, even_weights(), ["industry", "region"]) == 200_000
}

// Here the peak comes earlier, while the weights are being summed and grouped.
test "summing 200,000 weights for a few totals holds no more than is recorded" {
  set_time_limit(120s)
  var totals = Table.new(["industry", "region"])
  for n in 0..1000 { totals.add(["{n}", "{n % 200}"], 7) }
  expect parts_within_record(totals, even_weights(), []) == 1000
}
