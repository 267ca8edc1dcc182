// Compares contractions with a plain version that joins Maps one after another, with integers of
// any size, and calls nothing of the package's. Unlike the one in plain_by_combinations.tests, it's
// fast enough for large tables. divisions.stet and sessions.stet use its plain tables too.

import big { Integer }
import random
import sparsetable { Answer, Problem, Table, contract, contract_in_order }
import ./checks { Wrong, check }
import ./helpers { borrowed }
import ./orders { in_turn }

// What a case turned out to be. One that would take the plain version too long is skipped.
pub type Kind = skipped | overflow | figures

// Dimensions and labels are numbers here.
pub data Plain { dimensions: List<Int>, cells: Map<List<Int>, Integer> }

const dimension_count = 5
const label_counts = [1, 2, 7, 30, 200, 3000]

// Labels have from 1 to 30 bytes, and sort in another order than their numbers.
fn label_of(number: Int) -> Text { "{number * 7919 % 10_007}{"x".repeat(number % 26)}" }

pub fn labels_of(coordinates: [Int]) -> List<Text> { coordinates.map(number => label_of(number)) }

pub fn names_of(dimensions: [Int]) -> List<Text> { dimensions.map(dimension => "d{dimension}") }

pub fn some_of(choices: [Int], edit rng: random.Rng) -> List<Int> {
  var chosen = choices.filter(_ => rng.below(5) < 3)
  rng.shuffle(edit chosen)
  chosen
}

// Makes the same additions to a table and to a Map. They often repeat a cell or cancel it, right up
// to the last.
fn random_table(sizes: [Int], max_cells: Int, edit rng: random.Rng) -> (Table, Plain) {
  dimensions = some_of(List.filled_by(dimension_count, n => n), edit rng)
  ranges = dimensions.map(dimension => match rng.below(8) {
    0 => (rng.below(sizes[dimension]), 1)
    1 => (sizes[dimension] / 3, sizes[dimension])
    else => (0, sizes[dimension])
  })

  is_uneven = rng.chance(0.5)
  amount_bits = [1, 1, 10, 24, 24, 58][rng.below(6)]
  var table = Table.new(borrowed(names_of(dimensions))), cells = Map<List<Int>, Int>()
  for _ in 0..1 + max_cells / [1, 1, 4, 100][rng.below(4)] {
    var cell = ranges.map(((first, count)) => {
      first + rng.below(if is_uneven { 1 + rng.below(count) } else { count })
    })

    var amount = rng.between(-(1 << amount_bits), 1 << amount_bits)
    if cells.size > 0 and rng.below(8) == 0 {
      cell = cells.key_at(rng.below(cells.size))
      if rng.chance(0.5) { amount = 0 -% cells[cell] }
    }

    total = (cells.get(cell) else 0).checked_add(amount) else continue
    table.add(borrowed(labels_of(cell)), amount)
    cells[cell] = total
  }

  var plain = Plain { dimensions, cells: Map() }
  for cell, value in cells {
    if value != 0 { plain.cells[cell] = Integer.from_int(value) }
  }

  (table, plain)
}

// Has most of another table's cells, with its dimensions and labels in another order. Random tables
// seldom share many sparse keys, so they'd say little of one that's probed in its own map. The last
// few additions cancel cells, and in a large table they're still queued.
fn similar_table(other: Plain, edit rng: random.Rng) -> (Table, Plain) {
  var plain = Plain { dimensions: other.dimensions, cells: Map() }, cells = other.cells.keys()
  rng.shuffle(edit plain.dimensions)
  rng.shuffle(edit cells)
  var table = Table.new(borrowed(names_of(plain.dimensions)))
  for cell in cells.last_items(cells.size - cells.size / 10) {
    (own, amount) = (other.select(cell, plain.dimensions), rng.between(1, 9))
    table.add(borrowed(labels_of(own)), amount)
    plain.cells[own] = Integer.from_int(amount)
  }

  for _ in 0..min(rng.below(12), plain.cells.size / 2) {
    cell = copy plain.cells.key_at(rng.below(plain.cells.size))
    amount = plain.cells.swap_remove(cell)?.to_int() else panic("it's a small figure")
    table.add(borrowed(labels_of(cell)), -amount)
  }

  (table, plain)
}

pub fn Plain.select(self, cell: [Int], dimensions: [Int]) -> List<Int> {
  dimensions.map(dimension => cell[@dimensions.find(dimension) else panic("it has that dimension")])
}

// Returns none if it would take more than `max_products`.
fn plain_join(take left: Plain, right: Plain, keep: [Int], max_products: Int) -> Plain? {
  common = left.dimensions.filter(dimension => right.dimensions.has(dimension))
  by_key = right.cells.keys().group_by(cell => right.select(cell, common))
  var products = 0
  for cell, _ in left.cells {
    products += by_key.get(left.select(cell, common))?.size else 0
  }

  if products > max_products { return none }

  both = Plain { dimensions: left.dimensions + right.dimensions, cells: Map() }
  var joined = Plain { dimensions: keep.filter(each => both.dimensions.has(each)), cells: Map() }
  for cell, value in left.cells {
    for other in by_key.get(left.select(cell, common)) else continue {
      key = both.select(cell[..] + other, joined.dimensions)
      edit total = joined.cells.get_or_insert(key, Integer.from_int(0))
      total = total.add(value.mul(right.cells[other]))
    }
  }

  joined.cells.retain((_, total) => total.to_int() != 0)
  joined
}

// The figures in the order of their labels, or else the first cell that doesn't fit.
pub type Outcome = figures(List<(List<Text>, Int)>) | overflow(List<Text>)

pub fn plain_contract(tables: [Plain], keep: [Int], max_products: Int) -> Plain? {
  var answer = Plain { dimensions: [], cells: Map.of_pairs([(List<Int>(), Integer.from_int(1))]) }
  for at, table in tables {
    needed = Set.of(keep + tables[at + 1..].flat_map(later => later.dimensions)).keys()
    answer = try plain_join(answer, table, needed, max_products)
  }

  answer
}

pub fn Plain.outcome(self) -> Outcome {
  var figures = List<(List<Text>, Int)>()
  for (labels, value) in @cells
      .map((cell, value) => (labels_of(cell), value.to_int()))
      .sorted_by(((labels, _)) => copy labels) {
    figures.push((labels, value else return :overflow(labels)))
  }

  :figures(figures)
}

// Reads a table in each of the ways that there are.
pub fn outcome_of(table: Table, seed: u64) -> Outcome {
  entries = table.entries().map(entry => (entry.labels.map(label => "{label}"), entry.value))
  var visited = List<(List<Text>, Int)>()
  table.each((labels, value) => visited.push((labels.map(label => "{label}"), value)))
  if visited.sorted() != entries
      or table.size() != entries.size
      or entries.any(((labels, value)) => table.get(borrowed(labels)) != value) {
    fail Wrong { seed, what: "entries, each, size and get disagree" }
  }

  :figures(entries)
}

fn check_contraction(seed: u64, expected: Outcome, contraction: fn() -> Answer fails Problem) {
  answer = contraction() catch :overflow(labels) {
    if expected == :overflow(labels) { return }
    fail Wrong { seed, what: "an overflow" }
  }

  check(outcome_of(answer.table, seed) == expected, "an answer", seed)

  // An answer is a table like any other.
  again = contract([answer.table], answer.table.dimension_names()).table
  check(outcome_of(again, seed) == expected, "an answer used again", seed)
}

pub fn compare(seed: u64, max_cells: Int) -> Kind {
  var rng = random.new(seed), tables = List<Table>(), plain = List<Plain>()
  sizes = List.filled_by(dimension_count, _ => label_counts[rng.below(label_counts.size)])
  for _ in 0..rng.between(1, 3) {
    (table, model) = if plain.last() is some(last) and rng.chance(0.25) {
      similar_table(last, edit rng)
    } else {
      random_table(sizes, max_cells, edit rng)
    }

    check(outcome_of(table, seed) == model.outcome(), "a table as it was loaded", seed)
    tables.push(table)
    plain.push(model)
  }

  keep = some_of(Set.of(plain.flat_map(table => table.dimensions)).keys(), edit rng)
  expected = (plain_contract(plain, keep, 4 * max_cells + 100) else return :skipped).outcome()
  names = names_of(keep)
  inputs: List<read Table> = tables.map(table => table)
  check_contraction(seed, expected, () => contract(inputs, borrowed(names)))
  check_contraction(
    seed,
    expected,
    () => contract_in_order(inputs, borrowed(names), in_turn(tables.size)),
  )
  if expected is :overflow(_) { :overflow } else { :figures }
}
