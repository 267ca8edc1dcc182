// Each label's count of cells decides whether it's matched, so a wrong one can lose figures.

fn expect_counted(table: Table) {
  var counts = table.dimensions.map(dimension => List.filled(dimension.labels.count(), 0))
  table.each((labels, _) => {
    for at, label in labels {
      counts[at][table.dimensions[at].labels.find(label) else panic("it's the table's own")] += 1
    }
  })

  expect table.cells_per_label() == counts
}

// Has enough figures for additions to be queued, and no spare bit for another column.
fn square(side: Int = 64) -> Table {
  var table = Table.new(["row", "column"])
  for n in 0..side * (side + 1) { table.add(["{n / side}", "{n % side}"], 1) }
  table
}

// Labels from 64 up are new columns, the first of which makes the table repack its keys.
type Label = Int where 60 <= it < 68
type Edit = add(Label, Label, i8) | cancel(Label, Label) | add_huge(Label, Label)

test "a large table's figures and counts agree with a Map, whatever is queued" (edits: List<Edit>) {
  set_time_limit(120s)
  var table = square(), model = Map<(Text, Text), Int>()
  table.each((labels, value) => { model[("{labels[0]}", "{labels[1]}")] = value })
  for change in edits.repeat(3) {
    (row, column, amount) = match change {
      :add(row, column, amount) => (row, column, Int(amount))
      :cancel(row, column) => (row, column, -(model.get(("{row}", "{column}")) else 0))
      :add_huge(row, column) => (row, column, 1 << 52)
    }

    table.add(["{row}", "{column}"], amount)
    model.get_or_insert(("{row}", "{column}"), 0) += amount
  }

  model.retain((_, value) => value != 0)
  entries = table.entries().map(entry => (("{entry.labels[0]}", "{entry.labels[1]}"), entry.value))
  expect entries == model.map((labels, value) => (copy labels, value)).sorted()
  expect table.size() == model.size
  expect_counted(table)
}

test "what's queued when a table repacks its keys is counted" {
  var table = square()
  table.add(["new row", "0"], 1)
  table.add(["0", "0"], -1)
  expect table.cells.changes().size > 2
  table.add(["0", "new column"], 1)
  expect table.cells.changes().size == 1
  expect_counted(table)
}

type Factor = Int where -3 <= it <= 3

fn apply(edits: [Edit], edit table: Table) {
  for change in edits {
    match change {
      :add(row, column, amount) => table.add(["{row}", "{column}"], amount)
      :cancel(row, column) => table.add(["{row}", "{column}"], -table.get(["{row}", "{column}"]))
      :add_huge(row, column) => table.add(["{row}", "{column}"], 1 << 52)
    }
  }
}

test "adding a table is like adding its figures one by one, whatever either has queued" (
  own_edits: List<Edit>,
  other_edits: List<Edit>,
  factor: Factor,
  is_other_large: Bool,
) {
  set_time_limit(120s)
  var table = square(), other = square(if is_other_large { 65 } else { 0 })
  other.rename("row", "spare")
  other.rename("column", "row")
  other.rename("spare", "column")
  apply(own_edits, edit table)
  apply(other_edits, edit other)

  var by_hand = copy table
  other.each((labels, value) => by_hand.add(labels.reversed(), factor * value))
  table.add_table(other, factor)
  expect table.entries() == by_hand.entries() and table.size() == by_hand.size()
  expect table.label_bytes() == by_hand.label_bytes()
  expect_counted(table)
}

test "an answer's labels are counted, by one lane or by several" {
  set_time_limit(120s)
  table = square(each(5, 260))
  expect_counted(contract([table], ["column", "row"]).table)
}

// Cells that arrive in the order of their slots would pile up in another table, in quadratic time.
test "`each` spreads its first visits over all of the slots" {
  table = square()
  var in_order = Set<u64>(), positions = List<Int>()
  snapshot = table.cells.snapshot()
  pieces.each_cell(snapshot.pieces(), (key, _) => { _ = in_order.add(key) })
  table.each(
    (labels, _) => positions.push(
      in_order.position(table.key_of(labels) else 0) else panic("it's a cell")
    )
  )
  for quarter in 0..4 {
    expect positions[..positions.size / 4].any(at => 4 * at / positions.size == quarter)
  }
}

test "matched labels are numbered in the largest table's order, though another has fewer" {
  large = square(5)
  var small = Table.new(["row"])
  for label in ["3", "other", "0", "1"] { small.add([label], 1) }
  tables: List<read Table> = if each(false, true) { [small, large] } else { [large, small] }
  expect Matching.new(tables, []).labels["row"] == ["0", "1", "3"]
}
