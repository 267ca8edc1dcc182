import sparsetable { Table, contract, divide }
import ./helpers { all_eight, diagonal, lines_of, numbered, table_of, widest_diagonal }

const most = Int.max_value()
const least = Int.min_value()

fn values() -> Table {
  table_of("product year", [
    "flour 2025 2100",
    "flour 2026 1000",
    "bran 2026 5",
    "ore 2026 -5",
    "salt 2026 1",
    "Wheat 2026 40",
  ])
}

fn index() -> Table {
  table_of("product", ["flour 105", "bran 200", "ore 200", "salt 300", "wheat 100"])
}

test "values are deflated by an index, and a misspelled label is left out" {
  real = divide(values(), index(), 100)
  expect real.table.dimension_names() == ["product", "year"]
  expect lines_of(real.table) == ["bran 2026 3", "flour 2025 2000", "flour 2026 952", "ore 2026 -3"]
  expect real.table.size() == 4
  expect real.left_out.dimension_names() == ["product", "year"]
  expect lines_of(real.left_out) == ["Wheat 2026 40"]
}

test "the figures have to have every dimension of the divisors" {
  expect divide(index(), values(), 100) fails :unknown_dimension("year")
}

test "the product is exact, and one table may be given as both" {
  one = each(table_of("", ["{most}"]), table_of("product", ["ore {most}"]))
  expect divide(one, one, most).table.entries() == one.entries()
}

test "the first quotient by its labels that doesn't fit is an overflow" {
  figures = table_of("product", ["c {least}", "b {least}", "a 7"])
  expect divide(figures, table_of("", ["-1"]), 1) fails :overflow(["b"])
}

test "a scale of zero gives an empty answer, and leaves out the same figures" {
  nothing = divide(values(), index(), 0)
  expect nothing.table.size() == 0 and lines_of(nothing.left_out) == ["Wheat 2026 40"]
}

test "a divisor is empty if it has canceled, or if its labels never come together" {
  divisors = table_of("year product", ["2025 flour 7", "2026 bran -1", "2026 ore 3", "2026 ore -3"])
  some_of_them = divide(values(), divisors, 1)
  expect lines_of(some_of_them.table) == ["bran 2026 -5", "flour 2025 300"]
  expect lines_of(some_of_them.left_out)
    == ["Wheat 2026 40", "flour 2026 1000", "ore 2026 -5", "salt 2026 1"]
}

test "empty divisors leave everything out" {
  none_of_them = divide(values(), table_of(each("", "year"), []), 1)
  expect none_of_them.table.size() == 0 and lines_of(none_of_them.left_out) == lines_of(values())
}

test "the answer and what's left out are tables like any other" {
  var real = divide(values(), index(), 100)
  expect lines_of(divide(real.left_out, table_of("product", ["Wheat 80"]), 100).table)
    == ["Wheat 2026 50"]

  real.left_out.add(["rye", "2027"], 1)
  real.table.add(["rye", "2026"], 1)
  expect lines_of(contract([real.left_out], ["year"]).table) == ["2026 40", "2027 1"]
  expect lines_of(contract([real.table], ["year"]).table) == ["2025 2000", "2026 953"]
}

test "an answer remembers its labels, even if every figure rounds to zero" {
  var thirds = divide(widest_diagonal(), table_of("", ["3"]), 1).table
  expect thirds.size() == 0
  expect thirds.add(all_eight("new"), 1) fails :too_wide(numbered("d", 8))
}

test "what's left out has only the labels of its own figures" {
  divisors = diagonal(["d0"], numbered("l", 256)[1..])
  var left_out = divide(widest_diagonal(), divisors, 1).left_out
  expect lines_of(left_out) == ["l0 l0 l0 l0 l0 l0 l0 l0 1"]
  left_out.add(all_eight("new"), 1)
  expect left_out.size() == 2
}

test "the record's result counts both tables" {
  real = divide(values(), index(), 100)
  expect real.memory.input_bytes == values().bytes() + index().bytes()
  expect real.memory.result_bytes == real.table.bytes() + real.left_out.bytes()
  expect real.memory.peak_bytes >= real.memory.result_bytes
  expect real.memory.label_bytes >= real.table.label_bytes() + real.left_out.label_bytes()
}

test "a scale of zero finds the quantities that a contraction drops for want of a price" {
  quantities = table_of("product", ["flour 3", "ore 5"])
  var prices = table_of("product", ["ore 100"])
  prices.add(["flour "], 10)
  expect contract([quantities, prices], []).table.get([]) == 500
  expect lines_of(divide(quantities, prices, scale: 0).left_out) == ["flour 3"]
}
