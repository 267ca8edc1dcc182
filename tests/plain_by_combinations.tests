// Compares contractions with a plain version that tries every combination of labels, and computes
// with integers of any size. It calls nothing of the package's, and makes no join, so it can't
// share a mistake about joining. It only suits tiny tables, and plain_by_joins.stet takes large
// ones.

import big { Integer }
import random
import sparsetable { Answer, Table, contract, contract_in_order }
import ./helpers { borrowed }
import ./orders { every_order }

const dimension_names: List<Text> = ["industry", "product", "region", "year"]
const label_names: List<Text> = ["a", "b", "c"]

data PlainTable { dimensions: List<Text>, cells: Map<List<Text>, Int> }

// The figures of an answer that aren't zero, or else the first cell that doesn't fit.
type Outcome = figures(Map<List<Text>, Int>) | overflow(List<Text>)

fn combinations(length: Int) -> List<List<Text>> {
  var all: List<List<Text>> = [[]]
  for _ in 0..length {
    all = all.flat_map(start => label_names.map(label => start + [label]))
  }

  all
}

fn plain_contract(tables: [PlainTable], keep: [Text]) -> Outcome {
  names = Set.of(tables.flat_map(table => table.dimensions)).keys()
  var totals = Map<List<Text>, Integer>()
  for labels in combinations(names.size) {
    label_of = Map.of_pairs(List.filled_by(names.size, at => (names[at], labels[at])))
    var product = Integer.from_int(1)
    for table in tables {
      product =
        product.mul_int(table.cells.get(table.dimensions.map(name => label_of[name])) else 0)
    }

    edit total = totals.get_or_insert(keep.map(name => label_of[name]), Integer.from_int(0))
    total = total.add(product)
  }

  var figures = Map<List<Text>, Int>()
  for labels in totals.keys().sorted() {
    figure = totals[labels].to_int() else return :overflow(labels)
    if figure != 0 { figures[labels] = figure }
  }

  :figures(figures)
}

// Small amounts often cancel. Huge ones overflow, or pass through huge sums on the way.
const small_amounts = [1, -1, 1, -1, 2, -2]

const huge_amounts = [
  1,
  -1,
  1 << 32,
  -(1 << 31),
  Int.max_value(),
  -Int.max_value(),
  Int.min_value(),
]

fn some_of(names: [Text], edit rng: random.Rng) -> List<Text> {
  var chosen = names.filter(_ => rng.below(2) == 0)
  rng.shuffle(edit chosen)
  chosen
}

fn random_table(edit rng: random.Rng) -> PlainTable {
  dimensions = some_of(dimension_names, edit rng)
  amounts = if rng.below(3) == 0 { huge_amounts[..] } else { small_amounts[..] }
  percent_filled = 30 + rng.below(70)
  var cells = Map<List<Text>, Int>()
  for labels in combinations(dimensions.size) {
    if rng.below(100) < percent_filled { cells[labels] = amounts[rng.below(amounts.size)] }
  }

  PlainTable { dimensions, cells }
}

// Loads the cells in a random order, along with one that's canceled afterward.
fn load(plain: PlainTable, edit rng: random.Rng) -> Table {
  var table = Table.new(borrowed(plain.dimensions)), cells = plain.cells.keys()
  rng.shuffle(edit cells)
  canceled = List.filled(plain.dimensions.size, "canceled"[..])
  table.add(canceled, 5)
  table.add(canceled, -5)
  for labels in cells { table.add(borrowed(labels), plain.cells[labels]) }
  table
}

fn outcome_of(contraction: fn() -> Answer fails sparsetable.Problem) -> Outcome {
  answer = contraction() catch :overflow(labels) { return :overflow(labels) }
  var figures = Map<List<Text>, Int>()
  answer.table.each((labels, value) => { figures[labels.map(label => "{label}")] = value })
  expect answer.table.size() == figures.size
  for labels, value in figures { expect answer.table.get(borrowed(labels)) == value }
  :figures(figures)
}

fn compare_with_plain(seed: u64, table_count: Int) -> Outcome {
  var rng = random.new(seed)
  plain = List.filled_by(table_count, _ => random_table(edit rng))
  keep = some_of(Set.of(plain.flat_map(table => table.dimensions)).keys(), edit rng)
  expected = plain_contract(plain, keep)

  loaded = plain.map(table => load(table, edit rng))
  tables: List<read Table> = loaded.map(table => table)
  expect outcome_of(() => contract(tables, borrowed(keep))) == expected
  for order in every_order(table_count) {
    expect outcome_of(() => contract_in_order(tables, borrowed(keep), order)) == expected
  }

  expected
}

type TableCount = Int where 1 <= it <= 4

test "every order of loading and joining gives the plain version's answer" (
  seed: u64,
  count: TableCount,
) {
  set_time_limit(120s)
  _ = compare_with_plain(seed, count)
}

test "a dozen tables, which are planned greedily, give the plain version's answer" (seed: u64) {
  set_time_limit(120s)
  var rng = random.new(seed)
  var plain = List.filled_by(12, _ => random_table(edit rng))

  // With so many factors, nearly every product would be zero or too large.
  for edit table in plain {
    for labels in combinations(table.dimensions.size) {
      if rng.below(10) > 0 {
        table.cells[labels] = small_amounts[rng.below(small_amounts.size)]
      }
    }
  }

  keep = some_of(Set.of(plain.flat_map(table => table.dimensions)).keys(), edit rng)
  loaded = plain.map(table => load(table, edit rng))
  outcome = outcome_of(() => contract(loaded.map(table => table), borrowed(keep)))
  expect outcome == plain_contract(plain, keep)
}

test "the random cases include overflows, empty answers and answers with several figures" {
  outcomes = List.filled_by(100, seed => compare_with_plain(u64(seed), 3))
  expect outcomes.count(outcome => outcome is :overflow(_)) >= 10
  expect outcomes.count(outcome => outcome is :figures(figures) and figures.is_empty()) >= 5
  expect outcomes.count(outcome => outcome is :figures(figures) and figures.size > 1) >= 20
}
