// Compares the figures for slots and labels with what the heap really held.

import random
import runtime
import sparsetable { Memory, Table, contract }
import tasks

// The small buffers that the figures may leave out.
const buffer_bytes = 32_000

fn reported_for_call(memory: Memory) -> Int { memory.peak_bytes }

fn bytes_left() -> Int {
  runtime.read(:memory_left) else panic("the task has a limit")
}

// The allocator keeps some free pages, which count as used. So the heap grows by at least what a
// table holds, and gets back at most that when the table is dropped.
fn expect_table_reported(make: concurrent fn() -> Table fails sparsetable.Problem) {
  (least, reported, most) = tasks.isolated(tasks.Limits { memory: 1 << 30 }, f: () => {
    before = bytes_left()
    table = make()
    (loaded, slots, labels) = (bytes_left(), table.bytes(), table.label_bytes())
    _ = take table
    (bytes_left() - loaded - slots, labels, before - loaded - slots)
  })

  expect least <= reported <= 2 * most + buffer_bytes
}

// The test fails if the call needs more than it reported.
fn expect_call_reported(tables: [read Table], keep: [Str]) {
  memory = contract(tables, keep).memory
  limits = tasks.Limits { memory: reported_for_call(memory) + buffer_bytes }
  expect tasks.isolated(limits, f: () => contract(tables, keep).memory) == memory
}

fn firm(number: Int) -> Text { "F{number.zero_pad(7)}" }

fn firms_table() -> Table {
  var table = Table.new(["firm"])
  for n in 0..100_000 { table.add([firm(n)], 1) }
  table
}

test "a table of 100,000 firms holds no more than it reports" {
  set_time_limit(120s)
  expect_table_reported(firms_table)
}

test "labels are counted apart from the slots, and still are once their figures have canceled" {
  set_time_limit(120s)
  var firms = firms_table()
  loaded = firms.label_bytes()
  expect firms.bytes() == 2_097_152 and 800_000 <= loaded <= 40_000_000
  for n in 0..100_000 { firms.add([firm(n)], -1) }
  expect firms.size() == 0 and firms.label_bytes() == loaded
}

test "multiplying 100,000 firms by themselves holds no more than is recorded" {
  set_time_limit(120s)
  firms = firms_table()
  expect_call_reported([firms, firms], ["firm"])
}

fn one_of(choices: [Int], edit rng: random.Rng) -> Int { choices[rng.below(choices.size)] }

// Has a run of firms, in either order, of which some or nearly all may have canceled. It may also
// have an owner for each firm, and an uneven number of kinds. Or it may be an answer that's grown.
fn drawn_table(most_firms: Int, padding: Str, seed: u64) -> Table {
  var rng = random.new(seed)
  dimensions = ["firm"[..]] + ["owner"[..], "kind", "sort"].filter(_ => rng.chance(0.3))
  count = 1 + rng.below(most_firms) / one_of([1, 1, 1, 100], edit rng)
  first = one_of([0, 0, 0, count / 2, 10 * most_firms], edit rng)
  (is_reversed, cancel_rate) = (rng.chance(0.5), [0.0, 0.0, 0.3, 0.999][rng.below(4)])
  answer_at = one_of([-1, count - 2, count - 1], edit rng)
  var table = Table.new(dimensions)
  for n in 0..count {
    label = "{first + if is_reversed { count - n } else { n }}{padding}"
    for kind in 0..rng.between(1, 4) {
      small = "{kind}"
      labels = dimensions.map(name => if name == "firm" or name == "owner" {
        label[..]
      } else {
        small[..]
      })

      table.add(labels, 1 - table.get(labels))
      if rng.chance(cancel_rate) { table.add(labels, -1) }
    }

    if n == answer_at { table = contract([table], dimensions).table }
  }

  table
}

fn drawn_padding(edit rng: random.Rng) -> Text {
  "x".repeat(one_of([0, 0, 0, 13, 30, 126, 254, 1100], edit rng))
}

test "any table holds no more than it reports" (seed: u64) {
  set_time_limit(120s)
  var rng = random.new(seed)
  padding = drawn_padding(edit rng)
  expect_table_reported(() => drawn_table(8000, padding, seed))
}

test "any contraction holds no more than is recorded, however its labels overlap" (seed: u64) {
  set_time_limit(120s)
  var rng = random.new(seed)
  (table_count, padding) = (one_of([1, 2, 2, 3, 6, 10, 11, 40], edit rng), drawn_padding(edit rng))
  distinct = List.filled_by(rng.between(1, 3), _ => {
    drawn_table(min(8000, 40_000 / table_count), padding, rng.next())
  })

  tables: List<read Table> = List.filled_by(table_count, n => distinct[n % distinct.size])
  names = Set.of(tables.flat_map(table => table.dimension_names())).keys()
  expect_call_reported(tables, names.filter(_ => rng.chance(0.5)))
}

test "so does one of many small tables, where most goes on planning" (seed: u64) {
  set_time_limit(120s)
  var rng = random.new(seed)
  (table_count, padding) = (one_of([8, 10, 11, 400], edit rng), drawn_padding(edit rng))
  (label_count, width) = (one_of([1, 3, 30], edit rng), rng.between(0, 3))

  // Neighbors share all but one of their dimensions.
  tables = List.filled_by(table_count - 1, n => {
    names = List.filled_by(width, at => "{n + at}{padding}")
    var table = Table.new(names.map(name => name[..]))
    for label in 0..label_count {
      for step in 0..rng.between(1, 3) {
        labels = List.filled_by(width, at => "{(label + step * at) % label_count}")
        cell = labels.map(text => text[..])
        table.add(cell, 1 - table.get(cell))
      }
    }

    table
  })

  // A factor of zero keeps the answer from overflowing.
  zero = Table.new([])
  expect_call_reported(tables.map(table => table) + [zero], [])
}
