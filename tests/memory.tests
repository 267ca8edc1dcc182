import sim
import sparsetable { Join, Memory, Table, contract, contract_in_order }
import tasks
import ./helpers { scattered, table_of }
import ./orders { in_turn }

const word = 8
const slot = 2 * word

fn ones(dimension: Str, count: Int) -> Table {
  var table = Table.new([dimension])
  for n in 0..count { table.add(["{n}"], 1) }
  table
}

test "the record agrees with a count by hand" {
  ten = ones("a", 10)
  order = [Join { left: 0, right: 1 }, Join { left: 4, right: 2 }, Join { left: 5, right: 3 }]
  answer = contract_in_order([ten, ones("b", 5), ten, ones("b", 5)], [], order)

  // The index has one group of 5 rows, and its start and end. The output keys have 7 bits, so there
  // are 128 dense sums, and the result has a word for each of the 50 that are used.
  expect answer.steps[0].index_bytes == 5 * slot + 2 * word
  expect answer.steps[0].result_bytes == 50 * word
  expect answer.steps[0].peak_bytes == 5 * slot + (2 + 128 + 50) * word

  // Those are held while 10 factors are indexed by 4 bits, and 8 dense sums give 5 figures.
  expect answer.steps[1].peak_bytes == (50 + 16 + 8 + 5) * word

  // By now the 50 products have been freed.
  expect answer.steps[2].peak_bytes == (5 + 8 + 1 + 1) * word
  expect answer.memory == Memory {
    input_bytes: (16 + 8 + 16 + 8) * word,
    peak_bytes: answer.steps[0].peak_bytes,
    result_bytes: 4 * slot,
    label_bytes: answer.memory.label_bytes,  // heap_use.tests checks this one.
  }
}

test "carries count toward the peak, even if they cancel" {
  most = Int.max_value()
  small = table_of("side", ["in 1", "out -1"])
  huge = table_of("side", ["in {most}", "out {most}"])
  factors = table_of("side", ["in 8", "out -8"])

  // There are two factors and one dense sum. If that overflows, there's a map for each digit too.
  expect contract([huge, small], []).steps[0].index_bytes == 2 * word
  expect contract([huge, small], []).memory.peak_bytes == Table.new([]).bytes()
  expect contract([huge, factors], []).memory.peak_bytes == (2 + 1) * word + 2 * 4 * slot
}

// Little that a join allocates is freed before its peak, so all of it comes to less than twice the
// peak. The inputs are larger than that, so copying one would show too.
test "the peak is close to what the heap was asked for" {
  set_time_limit(120s)
  left = scattered([("i", 40), ("j", 40), ("k", 40)], 35_000, seed: 1)
  right = scattered([("j", 40), ("k", 40), ("l", 40)], 2000, seed: 2)
  var peak = 0
  allocated =
    sim.bytes_allocated(() => { peak = contract([left, right], ["i", "l"]).memory.peak_bytes })
  expect peak <= allocated < 2 * peak < left.bytes()
}

test "cells that are regrouped for several lanes count toward the peak" {
  set_time_limit(120s)
  left = scattered([("i", 100), ("j", 60), ("k", 60)], 20_000, seed: 1)
  right = scattered([("j", 60), ("k", 60), ("l", 4)], 40_000, seed: 2)
  var memory = Memory { input_bytes: 0, peak_bytes: 0, result_bytes: 0, label_bytes: 0 }
  allocated =
    sim.bytes_allocated(() => { memory = contract([left, right], ["i", "j", "l"]).memory })
  expect memory.peak_bytes <= allocated < 2 * memory.peak_bytes
}

test "the peak of a large answer has its slots, and the cells that they were filled from" {
  set_time_limit(120s)
  answer = contract([ones("a", 300), ones("b", each(30, 300))], ["a", "b"])
  expect answer.memory.result_bytes == answer.table.bytes()
  expect answer.steps[0].result_bytes == answer.table.bytes()
  expect answer.memory.peak_bytes >= answer.table.bytes() + answer.table.size() * word
}

test "the smaller side is indexed, and sparse join keys count their hash table" {
  small = scattered([("i", 200), ("j", 200), ("k", 5)], 2000, seed: 1)
  large = scattered([("i", 200), ("j", 200), ("l", 5)], 3000, seed: 2)
  step = contract_in_order(
    [small, large],
    ["k", "l"],
    [each(Join { left: 0, right: 1 }, Join { left: 1, right: 0 })],
  ).steps[0]

  // Nearly every cell has a key of its own, so the table doubles from 2,048 slots to 4,096. Each
  // key has a start, and there are two more.
  key_count = contract([small], ["i", "j"]).table.size()
  expect step.index_bytes == (2048 + 4096 + key_count + 2) * word + small.size() * slot
  expect step.peak_bytes > step.index_bytes
}

test "a result that's too large for an Int counts every digit, as it's held and as an index" {
  most = Int.max_value()
  huge = table_of("side", ["in {most}", "out {most}"])
  signs = table_of("side n", ["in 1 1", "out 1 -1", "in 2 1", "out 2 -1", "in 3 1", "out 3 -1"])
  order = [Join { left: 0, right: 1 }, Join { left: 3, right: 2 }]
  [squares, total] =
    contract_in_order([huge, huge, signs], ["n"], order).steps else panic("two joins")

  // Each square has a low digit of 1, which fits in a word with its key, and a high digit of 62
  // bits.
  expect squares.cells == 4 and squares.result_bytes == 4 * word

  // Each digit has an index of two factors, and sums with room for three figures.
  expect total.index_bytes == 2 * 2 * word
  expect total.peak_bytes == squares.result_bytes + total.index_bytes + 2 * 4 * slot
}

test "a result whose cells take two words is held at that size" {
  large = table_of("a b", ["x 1 {1 << 62}", "y 1 {-(1 << 62)}", "z 1 5"])
  [summed, total] =
    contract([large, table_of("a", ["x 1", "y 1", "z 1"])], []).steps else panic("two steps")
  expect summed.cells == 3 and summed.result_bytes == 3 * slot

  // There are also four factors, one dense sum and one figure.
  expect total.peak_bytes == 3 * slot + (4 + 1 + 1) * word
}

test "a table with many labels costs no more for each small table that it's matched with" {
  set_time_limit(120s)
  (firms, few) = (ones("firm", 20_000), ones("firm", 3))
  [with_one, with_many] = [1, 40].map(count => {
    tables: List<read Table> = List.filled_by(1 + count, n => if n == 0 { firms } else { few })
    sim.bytes_allocated(() => {
      expect contract_in_order(tables, [], in_turn(1 + count)).table.get([]) == 3
    })
  }) else panic("there are two counts")

  expect with_many < 2 * with_one
}

type Scale = Int where 0 <= it <= 6
data Firms { scale: Scale, first: u8, are_canceled: Bool }

fn Firms.label_count(self) -> Int { 1 << (2 * @scale) }

// If they're canceled, only the first label still has a figure.
fn Firms.table(self) -> Table {
  var table = Table.new(["firm"])
  for n in 0..@label_count() {
    label = "{n + @first % 4}"
    table.add([label], 1)
    if @are_canceled and n > 0 { table.add([label], -1) }
  }

  table
}

// A step's peak leaves out labels and small buffers, so it wouldn't show if they took far more.
test "what the steps don't record is in proportion to the labels and tables that are given" (
  drawn: List<Firms>,
  small_count: u8,
  is_kept: Bool,
) {
  set_time_limit(120s)
  small = Firms { scale: 1, first: 0, are_canceled: false }
  all = List.filled(small_count % 32, small) + drawn.first_items(4)
  if all.is_empty() { return }

  tables = all.map(firms => firms.table())
  keep: List<Str> = if is_kept { ["firm"] } else { [] }
  var recorded = 0
  allocated = sim.bytes_allocated(() => {
    answer = contract_in_order(tables.map(table => table), keep, in_turn(tables.size))
    recorded = answer.steps.sum(step => step.peak_bytes)
  })

  label_count = all.sum(firms => firms.label_count())
  expect allocated <= 2 * recorded + 256 * label_count + 16_000 * tables.size
}

// This is how README.md says to limit a call.
fn size_within(memory: Int, left: Table, right: Table) -> Int? {
  (limits, keep) = (tasks.Limits { memory }, ["a", "b"][..])
  answer = tasks.isolated(
    limits,
    f: () => contract([left, right], keep),
  ) catch tasks.StopReport(report) {
    expect report.reason == :memory
    return none
  }

  answer.table.size()
}

test "a caller can limit one call's memory, and go on with the same tables" {
  set_time_limit(120s)
  sim.allow_panics(1)
  (left, right) = (ones("a", 500), ones("b", 500))
  expect size_within(500_000, left, right) is none
  expect size_within(500_000_000, left, right) == 250_000
}
