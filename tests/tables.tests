import sparsetable { Entry, LabelCount, Problem, Table, contract }
import ./helpers { borrowed, lines_of, scattered, table_of }

test "amounts for one cell add up, and other cells are zero" {
  var output = Table.new(["industry", "year"])
  output.add(["steel", "2025"], 70)
  output.add(["farming", "2026"], 9)
  output.add(["steel", "2025"], 5)
  expect output.get(["steel", "2025"]) == 75
  expect output.get(["steel", "2026"]) == 0 and output.get(["mining", "2025"]) == 0
  expect output.entries() == [
    Entry { labels: ["farming", "2026"], value: 9 },
    Entry { labels: ["steel", "2025"], value: 75 },
  ]
}

test "a table with no dimensions holds one figure" {
  var total = Table.new([])
  total.add([], 4)
  expect total.get([]) == 4 and total.size() == 1
}

test "figures that cancel give their slots back" {
  var ledger = Table.new(["account"])
  empty_bytes = ledger.bytes()
  for n in 0..500 { ledger.add(["{n}"], n) }
  expect ledger.size() == 499
  for n in 0..500 { ledger.add(["{n}"], -n) }
  expect ledger.size() == 0 and ledger.bytes() == empty_bytes
}

test "a total that doesn't fit is refused" {
  var ledger = Table.new(["account"])
  ledger.add(["assets"], Int.max_value())
  ledger.add(["debts"], Int.min_value())
  expect ledger.add(["assets"], 1) fails :overflow(["assets"])
  expect ledger.add(["debts"], -1) fails :overflow(["debts"])
  expect ledger.get(["assets"]) == Int.max_value() and ledger.get(["debts"]) == Int.min_value()
}

test "a cell needs one label for each dimension" {
  var output = Table.new(["industry", "year"])
  expect output.add(["steel"], 0) fails :wrong_label_count(LabelCount { expected: 2, given: 1 })
  expect output.get(["a", "b", "c"]) fails :wrong_label_count(LabelCount { expected: 2, given: 3 })
}

test "a table's dimensions have different names" {
  expect Table.new(["year", "region", "year"]) fails :repeated_dimension("year")
  var trade = Table.new(["seller", "buyer"])
  expect trade.rename("seller", "buyer") fails :repeated_dimension("buyer")
  expect trade.rename("year", "period") fails :unknown_dimension("year")
  trade.rename("seller", "seller")
  trade.rename("buyer", "region")
  expect trade.dimension_names() == ["seller", "region"]
}

test "a renamed dimension keeps its figures, and is matched by its new name" {
  trade = table_of("seller buyer", ["a b 2", "b c 3", "b a 5"])
  var onward = copy trade
  onward.rename("buyer", "next buyer")
  onward.rename("seller", "buyer")
  expect onward.entries() == trade.entries()
  expect lines_of(contract([trade, onward], ["seller", "next buyer"]).table)
    == ["a a 10", "a c 6", "b b 10"]
}

test "coordinates can fill all 64 bits, and one more label is refused" {
  names = List.filled_by(16, n => "d{n}")
  var wide = Table.new(borrowed(names))
  for n in 0..16 { wide.add(List.filled(16, "{n}"[..]), n + 1) }
  before = copy wide
  expect wide.add(List.filled(16, "new"), 1) fails :too_wide(_)
  expect wide.entries() == before.entries() and wide.size() == 16
  wide.add(List.filled(16, "15"), 1)
  expect wide.get(List.filled(16, "15")) == 17
}

test "a label counts toward the 64 bits after it cancels, but not if only 0 was added to it" {
  names = List.filled_by(64, n => "d{n}")
  var wide = Table.new(borrowed(names))
  wide.add(List.filled(64, "first"), 1)
  wide.add(List.filled(64, "nothing"), 0)
  wide.add(List.filled(64, "canceled"), 1)
  wide.add(List.filled(64, "canceled"), -1)
  expect wide.add(List.filled(64, "third"), 1) fails :too_wide(names)
}

type FewLabels = u8 where it < 12
data Change { first: FewLabels, last: FewLabels, amount: Int }

// The table repacks its keys whenever the dimension in the low bits runs out of them.
test "a table agrees with a Map as it outgrows its fields" (changes: List<Change>) {
  names = List.filled_by(32, n => "d{n}")
  var table = Table.new(borrowed(names)), model = Map<(Text, Text), Int>()
  for change in changes {
    first = "{change.first}"
    last = "{change.last}"
    labels = [first[..]] + List.filled(30, "same") + [last[..]]
    if (model.get((first, last)) else 0).checked_add(change.amount) is some(total) {
      table.add(labels, change.amount)
      model[(first, last)] = total
    } else {
      expect table.add(labels, change.amount) fails :overflow(_)
    }

    expect table.get(labels) == model[(first, last)]
  }

  model.retain((_, value) => value != 0)
  var visited = Map<(Text, Text), Int>()
  table.each((labels, value) => { visited[("{labels[0]}", "{labels[31]}")] = value })
  expect visited == model and table.size() == model.size
}

test "a problem says what went wrong" {
  expect "{Problem.overflow(["steel", "2025"])}"
    == "the figure at (steel, 2025) doesn't fit in 64 bits"
  expect "{Problem.wrong_label_count(LabelCount { expected: 1, given: 2 })}"
    == "expected 1 label, but got 2"
  expect "{Problem.repeated_dimension("year")}" == "the dimension year is named twice"
  expect "{Problem.unknown_dimension("year")}" == "there is no dimension named year"
  expect "{Problem.too_wide(["a", "b"])}" == "the coordinates of (a, b) don't fit in 64 bits"
  expect "{Problem.negative_weight(["ore", "west"])}" == "the weight for (ore, west) is negative"
}

fn expect_sorted_like_its_cells(table: Table) {
  var cells = List<(List<Text>, Int)>()
  table.each((labels, value) => cells.push((labels.map(label => "{label}"), value)))
  expect table.entries().map(entry => (entry.labels.map(label => "{label}"), entry.value))
    == cells.sorted()
}

test "entries are sorted by their labels, byte for byte" (cells: List<(Text, FewLabels, i32)>) {
  var table = Table.new(["name", "one", "number"])
  for (name, number, amount) in cells { table.add([name, "same", "{number}"], amount) }
  expect_sorted_like_its_cells(table)
}

test "entries are sorted when there are several groups of them, and keys of all 64 bits" {
  set_time_limit(120s)
  names = List.filled_by(8, n => "d{n}")
  expect_sorted_like_its_cells(scattered(names.map(name => (name[..], 256)), 9000, seed: 1))
}
