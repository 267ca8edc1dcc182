// In a table of 4,096 figures or more, the latest additions wait in a queue. No call may show that.

import sparsetable { Table, contract, plan }
import ./helpers { lines_of, table_of }

const row_count = 5000

fn column_of(row: Int) -> Text { "{7 * row % 5003}" }

// Has one figure in each row, so its keys are too sparse to be their own hashes.
fn permutation(first_row: Int = 0) -> Table {
  var table = Table.new(["row", "column"])
  for row in first_row..row_count { table.add(["{row}", column_of(row)], 1) }
  table
}

fn squares(table: Table) -> Int {
  answer = contract([table, table], [])
  expect answer.steps[0].index_bytes == 0  // The table's own map is the index.
  answer.table.get([])
}

test "a table that's probed in its own map has what's queued too" {
  var table = permutation()
  expect squares(table) == row_count

  table.add(["1", column_of(1)], -1)
  table.add(["2", column_of(2)], 4)
  table.add(["2", column_of(2)], 5)
  table.add(["3", column_of(4)], -3)
  expect squares(table) == row_count - 2 + 10 * 10 + 3 * 3
}

test "a figure whose cancellation is queued is left out of plans, answers and entries" {
  set_time_limit(120s)
  var table = permutation()
  for row in 0..3 { table.add(["{row}", column_of(row)], -1) }
  without = permutation(first_row: 3)

  picks = table_of("row", ["0 1", "1 1", "3 5", "4 6"])
  expect plan([table, picks], ["row", "column"]) == plan([without, picks], ["row", "column"])
  expect plan([table, picks], ["row"]) == plan([without, picks], ["row"])
  expect lines_of(contract([table, picks], ["row"]).table) == ["3 5", "4 6"]
  expect table.size() == row_count - 3 and table.entries() == without.entries()
}

test "a figure that has grown by small amounts is kept when keys take more of its word" {
  set_time_limit(120s)
  amount = each(1 << 41, -(1 << 41))
  var table = Table.new(["account"])
  for n in 0..5000 { table.add(["{n}"], 1) }
  for _ in 0..400 { table.add(["0"], amount) }
  for n in 5000..40_000 { table.add(["{n}"], 1) }
  expect table.get(["0"]) == 1 + 400 * amount
}

test "an overflow is refused at the addition that causes it, however much is queued" {
  amount = each(1 << 55, -(1 << 55), (1 << 56) - 1, 1 << 58, 1 << 61)
  var table = permutation(), total = 1
  while total.checked_add(amount) is some(next) {
    table.add(["0", "0"], amount)
    total = next
  }

  expect table.add(["0", "0"], amount) fails :overflow(["0", "0"])
  expect table.get(["0", "0"]) == total
}

test "a large table gives slots back as its figures cancel, while additions are still queued" {
  set_time_limit(120s)
  var table = Table.new(["account"])
  for n in 0..50_000 { table.add(["{n}"], 1) }
  expect table.bytes() == 131_072 * 8
  for n in 10_000..50_000 { table.add(["{n}"], -1) }
  expect table.size() == 10_000 and table.bytes() == 32_768 * 8
}
