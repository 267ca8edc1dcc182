import sparsetable { Join, Table, contract, contract_in_order, plan }
import ./helpers { all_eight, lines_of, numbered, scattered, table_of, widest_diagonal }
import ./orders { every_order }

const one_join = [Join { left: 0, right: 1 }]

test "labels are matched by their text, and unmatched ones add nothing" {
  made =
    table_of("industry product", ["mills flour 3", "mills bran 4", "mines ore 5", "mines gold 1"])
  prices = table_of("product", ["ore 100", "salt 7", "bran 1", "flour 10"])
  answer = contract_in_order([made, prices], ["industry"], one_join)
  expect lines_of(answer.table) == ["mills 34", "mines 500"]
}

test "labels are matched byte for byte, even if they look the same" {
  quantities = table_of("product", ["z 4", "\u{e9} 3"])
  prices = table_of("product", ["z 10", "e\u{301} 10"])
  expect lines_of(contract([quantities, prices], ["product"]).table) == ["z 40"]
}

test "the answer's dimensions are in the order that they were asked for" {
  trade = table_of("seller buyer year", ["a b 2025 1", "a b 2026 2", "b c 2025 4"])
  answer = contract_in_order([trade], ["buyer", "seller"], [])
  expect answer.table.dimension_names() == ["buyer", "seller"]
  expect lines_of(answer.table) == ["b a 3", "c b 4"]
}

test "products that cancel take no slot" {
  var flows = Table.new(["region", "side"])
  for region in 0..300 {
    flows.add(["{region}", "in"], 6)
    flows.add(["{region}", "out"], 4)
  }

  weights = table_of("side", ["in 2", "out -3"])
  balance = contract_in_order([flows, weights], ["region"], one_join).table
  expect balance.size() == 0 and balance.bytes() == Table.new([]).bytes()
}

test "an overflow names the first cell that doesn't fit" {
  big = table_of("region", ["west {1 << 62}", "north 1", "south {1 << 62}", "east {-(1 << 62)}"])
  two = table_of("", ["2"])
  expect contract_in_order([big, two], ["region"], one_join) fails :overflow(["south"])
}

test "a figure along the way may be huge, if the answer fits" {
  most = Int.max_value()
  huge = table_of("side", ["in {most}", "out {most}", "rest 3"])
  signs = table_of("side", ["in 1", "out -1", "rest 1"])
  for order in every_order(4) {
    expect contract_in_order([huge, huge, huge, signs], [], order).table.get([]) == 27
  }
}

test "an answer can be added to, and used again" {
  sales = table_of("region year", ["north 2025 1", "south 2025 2"])
  var totals = contract_in_order([sales], ["year", "region"], []).table
  totals.add(["2026", "east"], 5)
  totals.add(["2025", "north"], 1)
  expect lines_of(totals) == ["2025 north 2", "2025 south 2", "2026 east 5"]
  expect contract_in_order([totals, sales], [], one_join).table.get([]) == 6
}

test "a request that makes no sense is refused" {
  sales = table_of("region year", [])
  expect contract_in_order([], [], []) fails :no_tables
  expect contract_in_order([sales], ["product"], []) fails :unknown_dimension("product")
  expect contract_in_order([sales], ["year", "year"], []) fails :repeated_dimension("year")
  expect contract_in_order([sales, sales], [], []) fails :bad_order
}

test "so is a plan, and an unknown dimension is reported before a bad order" {
  sales = table_of("region year", [])
  expect plan([], []) fails :no_tables
  expect plan([sales], ["product"]) fails :unknown_dimension("product")
  expect plan([sales], ["product", "product"]) fails :repeated_dimension("product")
  expect contract_in_order([sales, sales], ["product"], []) fails :unknown_dimension("product")
}

test "each step is recorded" {
  made = table_of("industry product year", [
    "mills flour 2025 3", "mills flour 2026 4", "mills bran 2025 1",
  ])
  prices = table_of("product", ["bran 1", "flour 10"])
  steps = contract_in_order([made, prices], ["industry"], one_join).steps
  expect steps.map(step => step.planned.operands) == [[0], [0, 1]]
  expect steps.map(step => step.planned.dimensions) == [["industry", "product"], ["industry"]]
  expect steps.map(step => (step.products, step.cells)) == [(3, 2), (2, 1)]
}

test "a step counts all of its products, however many batches and lanes they take" {
  set_time_limit(120s)
  made = scattered([("industry", 300), ("product", 300)], each(2000, 90_000), seed: 1)
  prices = scattered([("product", 300)], 9000, seed: 2)
  expect prices.size() == 300
  expect contract_in_order([made, prices], ["industry"], one_join).steps[0].products == made.size()
  expect contract_in_order([made], [], []).steps[0].products == made.size()
}

// The result has enough keys and products for the scanned cells to be grouped first.
test "unmatched cells are left out of the groups, whether one label is picked or several" {
  set_time_limit(120s)
  var made = Table.new(["industry", "product", "year"])
  var weights = Table.new(["product", "year", "use"])
  for n in 0..6000 { made.add(["{n / 6}", "{n % 3}", "{n % 2}"], 1 + n % 6) }
  for n in 0..80 { weights.add(["{n % 2}", "1", "{n / 2}"], 1) }

  // Products 0 and 1 of year 1 are each industry's fourth and second cells.
  entries = contract_in_order([made, weights], ["industry", "use"], one_join).table.entries()
  expect entries.size == 1000 * 40 and entries.all(entry => entry.value == 4 + 2)
}

test "on evenly spread cells, estimates are close, even if half the labels are unmatched" {
  supply = scattered([("industry", 100), ("product", 200), ("year", 3)], 2000, seed: 1)
  demand = scattered([("product", 100), ("region", 50)], 500, seed: 2)
  for step in contract_in_order([supply, demand], ["industry", "region"], one_join).steps {
    expect 0.9 < step.planned.estimated_cells / F64(step.cells) < 1.1
  }
}

test "an empty table makes the answer empty, and its estimate too" {
  answer =
    contract_in_order([table_of("a b", []), table_of("b c", ["x y 1"])], ["a", "c"], one_join)
  expect answer.table.size() == 0 and answer.steps[0].planned.estimated_cells == 0.0
}

test "a label whose figures have all canceled isn't matched, in a table or in an answer" {
  loaded = table_of("a b", ["x in 1", "y in 2", "y out 3", "x in -1", "y in -2"])
  signed = table_of("a b c", ["x in plus 1", "x in minus -1", "y out plus 3"])
  for table in [loaded, contract_in_order([signed], ["a", "b"], []).table] {
    // With two labels on either axis, only a share of the one cell would be expected to match.
    step = contract_in_order([table, table], ["a", "b"], one_join).steps[0]
    expect step.planned.estimated_cells == 1.0
  }
}

test "a label of an answer is still matched after one of its figures cancels" {
  sales = table_of("region year", ["north 2025 1", "north 2026 2", "south 2025 4"])
  var totals = contract_in_order([sales], ["region", "year"], []).table
  totals.add(["north", "2025"], -1)
  expect lines_of(contract_in_order([totals], ["region"], []).table) == ["north 2", "south 4"]
}

test "contracting a table alone frees the bits of its canceled labels" {
  var table = widest_diagonal()
  for label in numbered("l", 256)[1..] { table.add(all_eight(label), -1) }
  expect table.add(all_eight("new"), 1) fails :too_wide(numbered("d", 8))

  var answer = contract([table], table.dimension_names()).table
  answer.add(all_eight("new"), 1)
  expect answer.entries().map(entry => entry.value) == [1, 1]
}
