import sparsetable { Table, apportion, contract }
import ./helpers { diagonal, lines_of, numbered, table_of }

const most = Int.max_value()
const least = Int.min_value()

fn supply() -> Table {
  table_of("product year", ["flour 2025 100", "bran 2025 40", "ore 2026 7"])
}

fn use() -> Table {
  table_of("year product", ["2025 flour 100", "2025 bran 55", "2026 salt 3"])
}

fn prices() -> Table {
  table_of("product", ["flour 10", "bran 2", "ore 100", "salt 5"])
}

fn expect_unchanged(table: Table, before: Table) {
  expect table.entries() == before.entries() and table.size() == before.size()
  expect table.label_bytes() == before.label_bytes() and table.bytes() == before.bytes()
}

test "use is subtracted from supply by its labels, and can be added back" {
  var balance = supply()
  used = use()
  balance.add_table(used, -1)
  expect balance.dimension_names() == ["product", "year"] and balance.size() == 3
  expect lines_of(balance) == ["bran 2025 -15", "ore 2026 7", "salt 2026 -3"]
  expect_unchanged(used, use())
  expect lines_of(contract([balance, prices()], ["year"]).table) == ["2025 -30", "2026 685"]

  balance.add_table(used, 1)
  expect lines_of(balance) == ["bran 2025 40", "flour 2025 100", "ore 2026 7"]
}

test "an empty table takes in every label" {
  var table = Table.new(["year", "product"])
  table.add_table(supply(), 1000)
  expect lines_of(table) == ["2025 bran 40000", "2025 flour 100000", "2026 ore 7000"]
}

test "no label comes in at a factor of zero, or without a figure" {
  var table = supply(), canceled = use()
  table.add_table(use(), 0)
  expect_unchanged(table, supply())

  use().each((labels, value) => canceled.add(labels, -value))
  table.add_table(canceled, 1)
  expect_unchanged(table, supply())

  canceled.add(["2025", "bran"], 2)
  table.add_table(canceled, 1)
  expect table.get(["bran", "2025"]) == 42 and table.label_bytes() == supply().label_bytes()
}

test "the dimensions have to be the same, even at a factor of zero" {
  factor = each(1, 0)
  var table = supply(), by_product = prices()
  expect table.add_table(prices(), factor) fails :unknown_dimension("year")
  expect by_product.add_table(supply(), factor) fails :unknown_dimension("year")
  expect table.add_table(Table.new(["region", "product"]), factor) fails :unknown_dimension("year")
  expect table.add_table(Table.new([]), factor) fails :unknown_dimension("product")
  expect by_product.add_table(
    Table.new(["sex", "product", "age"]),
    factor,
  ) fails :unknown_dimension("sex")
  expect_unchanged(table, supply())
  expect_unchanged(by_product, prices())
}

fn sum_of(figure: Int, other: Int, factor: Int) -> Int {
  var table = table_of("product", ["ore {figure}"])
  table.add_table(table_of("product", ["ore {other}"]), factor)
  table.get(["ore"])
}

test "a product may be any size, if the new figure fits" {
  expect sum_of(-most, most, 2) == most
  expect sum_of(-1, least, -1) == most
  expect sum_of(least, least, -1) == 0
  expect sum_of(least, 6_148_914_691_236_517_205, 3) == most
  expect sum_of(most, 1, 1) fails :overflow(["ore"])
  expect sum_of(0, least, -1) fails :overflow(["ore"])
  expect sum_of(least, least, least) fails :overflow(["ore"])
}

test "tables with no dimensions add their one figure" {
  var total = table_of("", ["10"])
  total.add_table(table_of("", ["4"]), -3)
  expect total.get([]) == -2
  expect total.add_table(table_of("", ["{least}"]), 1) fails :overflow([])
}

test "the overflow that's reported is the first by the changed table's labels, and changes nothing" {
  before = table_of("product year", ["ore 2025 {most}", "bran 2026 {most}", "flour 2025 1"])
  var table = copy before
  other = table_of("year product", ["2024 salt 1", "2025 flour 1", "2025 ore 1", "2026 bran 1"])
  expect table.add_table(other, 1) fails :overflow(["bran", "2026"])
  expect table.add_table(
    table_of("year product", ["2025 ore 1", "2027 ash 2"]),
    most,
  ) fails :overflow(["ash", "2027"])
  expect_unchanged(table, before)
}

test "new labels may fill all 64 bits, and more are refused before any overflow" {
  names = numbered("d", 32)
  before = diagonal(names, ["a", "b"])
  var table = copy before
  too_many = diagonal(names.reversed(), ["b", "c", "d", "e"], most)
  expect table.add_table(too_many, each(1, -1)) fails :too_wide(names)
  table.add_table(too_many, 0)
  expect_unchanged(table, before)

  var enough = diagonal(names.reversed(), ["e", "d", "c", "b"], 2)
  enough.add(List.filled(32, "e"), -2)
  table.add_table(enough, 1)
  expect table.entries().map(entry => (entry.labels[31], entry.value))
    == [("a", 1), ("b", 3), ("c", 2), ("d", 2)]
}

test "a table can be added into itself" {
  var table = supply()
  table.add_table(table, 2)
  expect lines_of(table) == ["bran 2025 120", "flour 2025 300", "ore 2026 21"]
  table.add_table(table, -1)
  expect table.size() == 0
}

test "one answer can be added into another" {
  wages = table_of("industry", ["milling 100", "fishing 50"])
  jobs = table_of("region industry", ["north milling 1", "south milling 2"])
  var first = apportion(wages, jobs, ["region"])
  second = apportion(first.left_out, table_of("region", ["north 3", "south 1"]), ["region"])
  first.table.add_table(second.table, 1)
  expect lines_of(first.table)
    == ["fishing north 38", "fishing south 12", "milling north 33", "milling south 67"]
}
