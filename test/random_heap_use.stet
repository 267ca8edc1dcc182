// Compares the figures for slots and labels with what a built program's heap really holds, on
// random tables and calls. The arguments are the first seed and the number of cases.

import random
import sparsetable { Memory, Problem, Table, apportion, contract, divide }
import tasks
import /tests/checks { check, seeds_to_try }
import /tests/heap_use { check_table_reported }
import /tests/helpers { borrowed }
import /tests/surveys { Survey }

// What the figures may leave out of the heap, which includes the allocator's free pages.
const buffer_bytes = 64_000

// A task is also charged for its stack, but only if the runtime happens to sample it while that's
// deep. The stack holds batches, which a record doesn't count. So with only `buffer_bytes` to spare
// one stop can be chance, while a record that's too low for the heap stops every run.
const tries = 3

// What README.md tells a caller to spare. That covers the stack, so no run may be stopped.
const spare_bytes = 200_000

fn check_table(seed: u64) {
  var rng = random.new(seed)
  padding = drawn_padding(edit rng)
  check_table_reported(() => drawn_table(8000, padding, seed), buffer_bytes, seed)
}

fn fits(memory: Int, call: concurrent fn() -> Memory fails Problem) -> Bool {
  _ = tasks.isolated(tasks.Limits { memory }, f: call) catch tasks.StopReport(report) {
    if report.reason != :memory { fail report }
    return false
  }

  true
}

fn check_record(seed: u64, call: concurrent fn() -> Memory fails Problem) {
  memory = call()
  recorded = memory.peak_bytes + memory.label_bytes
  check(fits(recorded + spare_bytes, call), "a call needed more than its record and spare", seed)
  check(any _ in 0..tries { fits(recorded + buffer_bytes, call) }, "a record is too low", seed)

  // A small limit isn't enforced closely.
  if memory.label_bytes > 4 * buffer_bytes {
    check(not fits(memory.label_bytes / 2, call), "a record is too high", seed)
  }
}

fn check_call(tables: [read Table], keep: [Str], seed: u64) {
  check_record(seed, () => contract(tables, keep).memory)
}

fn one_of(choices: [Int], edit rng: random.Rng) -> Int { choices[rng.below(choices.size)] }

// Has a run of firms, in either order, of which some or nearly all may have canceled. It may also
// have an owner for each firm, and an uneven number of kinds. Or it may be an answer that's grown.
fn drawn_table(most_firms: Int, padding: Str, seed: u64) -> Table {
  var rng = random.new(seed)
  dimensions = ["firm"[..]] + ["owner"[..], "kind", "sort"].filter(_ => rng.chance(0.3))
  count = 1 + rng.below(most_firms) / one_of([1, 1, 1, 100], edit rng)
  first = one_of([0, 0, 0, count / 2, 10 * most_firms], edit rng)
  (is_reversed, cancel_rate) = (rng.chance(0.5), [0.0, 0.0, 0.3, 0.999][rng.below(4)])
  answer_at = one_of([-1, count - 2, count - 1], edit rng)
  var table = Table.new(dimensions)
  for n in 0..count {
    label = "{first + if is_reversed { count - n } else { n }}{padding}"
    for kind in 0..rng.between(1, 4) {
      small = "{kind}"
      labels = dimensions.map(name => if name == "firm" or name == "owner" {
        label[..]
      } else {
        small[..]
      })

      table.add(labels, 1 - table.get(labels))
      if rng.chance(cancel_rate) { table.add(labels, -1) }
    }

    if n == answer_at { table = contract([table], dimensions).table }
  }

  table
}

fn drawn_padding(edit rng: random.Rng) -> Text {
  "x".repeat(one_of([0, 0, 0, 13, 30, 126, 254, 1100], edit rng))
}

fn check_many_labels(seed: u64) {
  var rng = random.new(seed)
  (table_count, padding) = (one_of([1, 2, 2, 3, 6, 10, 11, 40], edit rng), drawn_padding(edit rng))
  distinct = List.filled_by(rng.between(1, 3), _ => {
    drawn_table(min(8000, 40_000 / table_count), padding, rng.next())
  })

  tables: List<read Table> = List.filled_by(table_count, n => distinct[n % distinct.size])
  names = Set.of(tables.flat_map(table => table.dimension_names())).keys()
  check_call(tables, names.filter(_ => rng.chance(0.5)), seed)
}

// Here most of the memory goes on planning, and on the records of tables and steps.
fn check_many_tables(seed: u64) {
  var rng = random.new(seed)
  (table_count, padding) = (one_of([8, 10, 11, 400], edit rng), drawn_padding(edit rng))
  (label_count, width) = (one_of([1, 3, 30], edit rng), rng.between(0, 3))

  // Neighbors share all but one of their dimensions.
  tables = List.filled_by(table_count - 1, n => {
    names = List.filled_by(width, at => "{n + at}{padding}")
    var table = Table.new(borrowed(names))
    for label in 0..label_count {
      for step in 0..rng.between(1, 3) {
        labels = List.filled_by(width, at => "{(label + step * at) % label_count}")
        cell = borrowed(labels)
        table.add(cell, 1 - table.get(cell))
      }
    }

    table
  })

  // A factor of zero keeps the answer from overflowing.
  zero = Table.new([])
  check_call(tables.map(table => table) + [zero], [], seed)
}

// Here the order is often chosen again, while earlier results are held.
fn check_choosing_again(seed: u64) {
  var rng = random.new(seed)
  table_count = one_of([5, 10, 11, 12, 16, 40, 150], edit rng)
  survey = Survey.drawn(seed, table_count, one_of([50, 600, 3000], edit rng))

  // A call that overflows has no record.
  _ = contract(survey.inputs(), survey.kept()) catch :overflow(_) { return }
  check_call(survey.inputs(), survey.kept(), seed)
}

// Returns some of the weights' dimensions that the totals lack.
fn drawn_over(totals: Table, weights: Table, edit rng: random.Rng) -> List<Str> {
  from weights

  weights.dimension_names()
    .filter(name => not totals.dimension_names().has(name) and rng.chance(0.7))
}

fn check_divisions_with_many_labels(seed: u64) {
  var rng = random.new(seed)
  padding = drawn_padding(edit rng)
  (first, second) = (drawn_table(8000, padding, rng.next()), drawn_table(8000, padding, rng.next()))
  over = drawn_over(first, second, edit rng)
  check_record(seed, () => apportion(first, second, over).memory)

  one = grid([], 1, 1 << 40, seed)
  check_record(seed, () => apportion(one, second, second.dimension_names()).memory)

  divisors = contract([second], ["firm"]).table
  check_record(seed, () => divide(first, divisors, 100).memory)
}

// Adds amounts of up to `most` to random cells, of which each dimension has 40 labels or fewer.
fn grid(dimensions: [Str], count: Int, most: Int, seed: u64) -> Table {
  var table = Table.new(dimensions), rng = random.new(seed)
  label_counts = dimensions.map(_ => one_of([2, 20, 40, 40, 40], edit rng))
  for _ in 0..count {
    labels = label_counts.map(label_count => "{rng.below(label_count)}")
    cell = borrowed(labels)
    table.add(cell, rng.between(1, most) - table.get(cell))
  }

  table
}

fn drawn_grid(dimensions: [Str], edit rng: random.Rng) -> Table {
  count = one_of([100, 5000, 100_000], edit rng)
  grid(dimensions, count, one_of([1, 1000, Int.max_value()], edit rng), rng.next())
}

// Here nearly all of the memory goes on cells, so the figure for labels can't make up for any.
fn check_divisions_with_many_cells(seed: u64) {
  var rng = random.new(seed)
  own = ["a"[..], "b", "c", "d"].filter(_ => rng.chance(0.8))
  totals = drawn_grid(own, edit rng)
  shared = own.filter(_ => rng.chance(0.7))
  weights = drawn_grid(shared + ["x"[..], "y", "z", "w"].filter(_ => rng.chance(0.6)), edit rng)

  // Otherwise there could be billions of parts.
  var over = drawn_over(totals, weights, edit rng)
  while totals.size() * 40.pow(over.size) > 3_000_000 { _ = over.pop() }
  check_record(seed, () => apportion(totals, weights, over).memory)

  divisors = drawn_grid(shared, edit rng)
  check_record(seed, () => divide(totals, divisors, 1).memory)
}

fn main() {
  for seed in seeds_to_try(300) {
    check_table(seed)
    check_many_labels(seed)
    check_many_tables(seed)
    check_choosing_again(seed)
    check_divisions_with_many_labels(seed)
    if seed % 3 == 0 { check_divisions_with_many_cells(seed) }
  }
}
