import sparsetable { Table, apportion, contract, divide }
import ./helpers { all_eight, borrowed, diagonal, lines_of, numbered, table_of, widest_diagonal }

const most = Int.max_value()
const least = Int.min_value()

const job_lines: List<Text> = [
  "south milling 1",
  "north milling 1",
  "east milling 1",
  "south mining 3",
  "north mining 5",
  "east mining 2",
  "west farming 9",
]

fn jobs() -> Table { table_of("region industry", borrowed(job_lines)) }

fn wages() -> Table {
  table_of("industry", ["milling 100", "mining 7", "fishing 50"])
}

fn expect_wages_by_region(weights: Table) {
  regional = apportion(wages(), weights, ["region"])
  expect regional.table.dimension_names() == ["industry", "region"]
  expect lines_of(regional.table) == [
    "milling east 34",
    "milling north 33",
    "milling south 33",
    "mining east 1",
    "mining north 4",
    "mining south 2",
  ]

  expect regional.left_out.dimension_names() == ["industry"]
  expect lines_of(regional.left_out) == ["fishing 50"]
  expect lines_of(contract([regional.table], ["industry"]).table) == ["milling 100", "mining 7"]
}

test "wages are split by jobs, however those were loaded" {
  expect_wages_by_region(jobs())
  expect_wages_by_region(table_of("region industry", borrowed(job_lines).reversed()))

  var swapped = Table.new(["industry", "region"])
  jobs().each((labels, value) => swapped.add(labels.reversed(), value))
  expect_wages_by_region(swapped)
}

test "a negative total is split like the positive one, and a part of zero takes no slot" {
  made = table_of("industry product", ["milling flour -100", "milling bran 1", "mining ore -2"])
  regional = apportion(made, jobs(), ["region"])
  expect lines_of(regional.table) == [
    "milling bran east 1",
    "milling flour east -34",
    "milling flour north -33",
    "milling flour south -33",
    "mining ore north -1",
    "mining ore south -1",
  ]

  expect regional.table.size() == 6 and regional.left_out.size() == 0
}

test "a tie goes by the answer's order of dimensions" {
  (five, people) = (table_of("", ["5"]), table_of("region sex", ["north women 1", "south men 1"]))
  expect lines_of(apportion(five, people, ["region", "sex"]).table)
    == ["north women 3", "south men 2"]
  expect lines_of(apportion(five, people, ["sex", "region"]).table)
    == ["men south 3", "women north 2"]
}

test "the weights' other dimensions are summed away first, exactly" {
  small = table_of("region year", ["north 2025 5", "north 2026 -2", "south 2026 1"])
  expect lines_of(apportion(table_of("", ["8"]), small, ["region"]).table) == ["north 6", "south 2"]

  huge = table_of("region year", ["north 2025 {most}", "north 2026 {most}", "south 2026 {most}"])
  expect lines_of(apportion(table_of("", ["{most}"]), huge, ["region"]).table)
    == ["north 6148914691236517205", "south 3074457345618258602"]
  expect lines_of(apportion(table_of("", ["{least}"]), huge, ["region"]).table)
    == ["north -6148914691236517205", "south -3074457345618258603"]
}

test "a negative weight is refused only if a total meets it" {
  var weights = jobs()
  weights.add(["west", "farming"], -18)
  expect_wages_by_region(weights)

  weights.add(["west", "mining"], -1)
  weights.add(["south", "milling"], -2)
  expect apportion(wages(), weights, ["region"]) fails :negative_weight(["milling", "south"])
}

test "negative weights are refused even if a total's weights cancel" {
  weights = table_of("region", ["west -1", "north 2", "south -1"])
  expect apportion(wages(), weights, ["region"]) fails :negative_weight(["fishing", "south"])
}

test "a negative weight is refused even if its share is far less than a unit" {
  weights = table_of("region", ["north 1000", "south -1"])
  expect apportion(table_of("", ["1"]), weights, ["region"]) fails :negative_weight(["south"])
}

test "a dimension to split over has to be new, and one of the weights'" {
  expect apportion(wages(), jobs(), ["industry"]) fails :repeated_dimension("industry")
  expect apportion(wages(), jobs(), ["region", "region"]) fails :repeated_dimension("region")
  expect apportion(wages(), jobs(), ["year"]) fails :unknown_dimension("year")
  expect apportion(wages(), table_of("", []), ["industry"]) fails :repeated_dimension("industry")
}

test "a weight that sums to zero is no weight" {
  weights = table_of("industry region year", [
    "milling north 2025 4",
    "milling north 2026 -4",
    "mining north 2025 4",
    "mining north 2026 -4",
    "mining south 2026 1",
  ])

  regional = apportion(wages(), weights, ["region"])
  expect lines_of(regional.table) == ["mining south 7"]
  expect lines_of(regional.left_out) == ["fishing 50", "milling 100"]
}

test "with nothing to split over, a total is kept whole if it has a weight" {
  kept = apportion(wages(), jobs(), [])
  expect lines_of(kept.table) == ["milling 100", "mining 7"]
  expect lines_of(kept.left_out) == ["fishing 50"]

  both = jobs()
  expect apportion(both, both, []).table.entries() == both.entries()
}

test "what's left out can be tried again with other weights" {
  first = apportion(wages(), jobs(), ["region"])
  second = apportion(first.left_out, table_of("region", ["9 1", "10 1", "11 1"]), ["region"])
  expect lines_of(second.table) == ["fishing 10 17", "fishing 11 17", "fishing 9 16"]
}

test "an answer may take all 64 bits of a key, and no more" {
  labels = List.filled_by(256, n => n.zero_pad(3))
  weights = diagonal(numbered("w", 8), labels)
  over = weights.dimension_names()
  entries = apportion(table_of("", ["130"]), weights, over).table.entries()
  expect entries == weights.entries()[..130]

  totals = diagonal(["t0"], labels)
  expect apportion(totals, weights, over[..7]).table.size() == 256
  expect apportion(totals, weights, over) fails :too_wide([
    "t0", "w0", "w1", "w2", "w3", "w4", "w5", "w6", "w7",
  ])
}

test "an answer that's too wide is refused before a negative weight" {
  var weights = widest_diagonal(), totals = table_of("firm", ["a 1", "b 1"])
  weights.add(all_eight("l0"), -2)
  over = weights.dimension_names()
  expect apportion(totals, weights, over) fails :too_wide(["firm"] + numbered("d", 8))

  totals.add(["b"], -1)
  expect apportion(totals, weights, over) fails :negative_weight(["a"] + List<Text>.filled(8, "l0"))
}

fn regions_of_100_firms(total: Int) -> List<Text> {
  totals = diagonal(["firm"], numbered("f", 100), total)
  parts = apportion(totals, table_of("region", ["north 3", "south 2"]), ["region"]).table
  lines_of(contract([parts], ["region"]).table)
}

test "each total is rounded on its own, so many small ones favor the large parts" {
  expect regions_of_100_firms(1) == ["north 100"]
  expect regions_of_100_firms(1000) == ["north 60000", "south 40000"]
}

test "parts can be divided by their totals" {
  regional = apportion(wages(), jobs(), over: ["region"])
  percentages = divide(regional.table, wages(), scale: 100)
  expect percentages.table.entries().map(entry => entry.value) == [34, 33, 33, 14, 57, 29]
}
