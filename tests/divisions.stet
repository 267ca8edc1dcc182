// Compares `apportion` and `divide` with plain versions on random tables of any size. The plain
// versions use Maps and integers of any size, and call nothing of the package's.

import big { Integer }
import random
import sparsetable { Divided, Problem, Table, apportion, divide }
import ./checks { Wrong }
import ./plain_by_joins { Plain, labels_of, names_of, outcome_of, some_of }
import ./helpers { borrowed }

// What a case turned out to be. One that would take the plain version too long is skipped.
pub type Kind = skipped | refused | some_left_out | all_matched | none_matched

type Expected = tables(Plain, Plain) | refusal(Problem)

fn empty(dimensions: [Int]) -> Plain { Plain { dimensions: copy dimensions, cells: Map() } }

fn plain_divide(figures: Plain, divisors: Plain, scale: Int) -> Expected {
  var answer = empty(figures.dimensions), left_out = empty(figures.dimensions)
  for cell, figure in figures.cells {
    if divisors.cells.get(figures.select(cell, divisors.dimensions)) is some(divisor) {
      product = figure.mul_int(scale)
      division = product.abs().div_rem_floor(divisor.abs()) else panic("no figure is zero")
      is_half_or_more = division.remainder.mul_int(2).compare(divisor.abs()) >= 0
      size = division.quotient.add_int(Int(is_half_or_more))
      if not size.is_zero() {
        answer.cells[cell] = size.mul_int(product.sign() * divisor.sign())
      }
    } else {
      left_out.cells[cell] = figure
    }
  }

  if answer.outcome() is :overflow(labels) { return :refusal(:overflow(labels)) }
  :tables(answer, left_out)
}

data Part { cell: List<Int>, labels: List<Text>, weight: Integer }

// Returns none if there are more than `max_parts`.
fn plain_apportion(totals: Plain, weights: Plain, over: [Int], max_parts: Int) -> Expected? {
  shared = totals.dimensions.filter(dimension => weights.dimensions.has(dimension))
  var summed = Map<List<Int>, Map<List<Int>, Integer>>()
  for cell, weight in weights.cells {
    edit group = summed.get_or_insert(weights.select(cell, shared), Map())
    edit sum = group.get_or_insert(weights.select(cell, over), Integer.from_int(0))
    sum = sum.add(weight)
  }

  var answer = empty(totals.dimensions + over), left_out = empty(totals.dimensions)
  var negative = List<List<Text>>(), part_count = 0
  for cell, total in totals.cells {
    var parts = List<Part>()
    if summed.get(totals.select(cell, shared)) is some(group) {
      for rest, weight in group {
        both = cell[..] + rest
        part = Part { labels: labels_of(both), cell: both, weight }
        if not weight.is_zero() { parts.push(part) }
      }
    }

    part_count += parts.size
    if part_count > max_parts { return none }
    if parts.is_empty() {
      left_out.cells[cell] = total
    } else if parts.any(part => part.weight.sign() < 0) {
      negative.append(parts.filter(part => part.weight.sign() < 0).map(part => part.labels))
    } else {
      plain_split(total, parts, edit answer)
    }
  }

  if negative.sorted().first() is some(labels) { return :refusal(:negative_weight(labels)) }
  :tables(answer, left_out)
}

fn plain_split(total: Integer, parts: [Part], edit answer: Plain) {
  var whole = Integer.from_int(0), left = total.abs()
  for part in parts { whole = whole.add(part.weight) }
  shares =
    parts.map(part => total.abs().mul(part.weight).div_rem_floor(whole) else panic("it's positive"))
  for share in shares { left = left.sub(share.quotient) }

  var order = List.filled_by(parts.size, at => at)
  order.sort_with((a, b) => {
    versus = shares[a].remainder.compare(shares[b].remainder)
    versus > 0 or (versus == 0 and parts[a].labels < parts[b].labels)
  })

  for place, at in order {
    size = shares[at].quotient.add_int(Int(Integer.from_int(place).compare(left) < 0))
    if not size.is_zero() { answer.cells[parts[at].cell] = size.mul_int(total.sign()) }
  }
}

// How many labels each of five dimensions has.
fn drawn_sizes(edit rng: random.Rng) -> List<Int> {
  List.filled_by(5, _ => [1, 2, 3, 7, 30, 200, 3000][rng.below(7)])
}

// Small amounts tie and cancel, and the largest have sums that don't fit in an Int.
fn drawn_amount(bits: Int, negative_rate: F64, edit rng: random.Rng) -> Int {
  size = if bits == 63 { Int.max_value() - rng.below(3) } else { rng.between(1, 1 << bits) }
  if rng.chance(negative_rate) { -size - Int(bits == 63) } else { size }
}

// Additions often cancel a cell, right up to the last, which in a large table are still queued.
fn drawn_table(
  dimensions: [Int],
  sizes: [Int],
  max_cells: Int,
  negative_rate: F64,
  edit rng: random.Rng,
) -> (Table, Plain) {
  firsts = sizes.map(size => if rng.below(6) == 0 { size / 3 } else { 0 })
  bits = [0, 1, 2, 10, 24, 58, 63][rng.below(7)]
  var table = Table.new(borrowed(names_of(dimensions))), cells = Map<List<Int>, Int>()
  for _ in 0..max_cells / [1, 1, 4, 100][rng.below(4)] {
    var cell = dimensions.map(dimension => firsts[dimension] + rng.below(sizes[dimension]))
    var amount = drawn_amount(bits, negative_rate, edit rng)
    if cells.size > 0 and rng.below(8) == 0 {
      cell = cells.key_at(rng.below(cells.size))
      amount = 0 -% cells[cell]
    }

    total = (cells.get(cell) else 0).checked_add(amount) else continue
    table.add(borrowed(labels_of(cell)), amount)
    cells[cell] = total
  }

  var plain = empty(dimensions)
  for cell, value in cells {
    if value != 0 { plain.cells[cell] = Integer.from_int(value) }
  }

  (table, plain)
}

fn check_table(table: Table, plain: Plain, seed: u64) {
  if table.dimension_names() != borrowed(names_of(plain.dimensions))
      or outcome_of(table, seed) != plain.outcome() {
    fail Wrong { seed, what: "a table's figures" }
  }
}

fn check_call(seed: u64, expected: Expected, call: fn() -> Divided fails Problem) -> Kind {
  found = call() catch problem {
    if expected is :refusal(wanted) and wanted == problem { return :refused }
    fail Wrong { seed, what: "a refusal: {problem}" }
  }

  :tables(answer, left_out) = expected else fail Wrong { seed, what: "no refusal" }
  check_table(found.table, answer, seed)
  check_table(found.left_out, left_out, seed)
  if answer.cells.is_empty() { return :none_matched }
  if left_out.cells.is_empty() { :all_matched } else { :some_left_out }
}

pub fn compare_divide(seed: u64, max_cells: Int) -> Kind {
  var rng = random.new(seed)
  (sizes, dimensions) = (drawn_sizes(edit rng), some_of([0, 1, 2, 3, 4], edit rng))
  (figures, plain_figures) = drawn_table(dimensions, sizes, max_cells, 0.5, edit rng)
  (divisors, plain_divisors) =
    drawn_table(some_of(dimensions, edit rng), sizes, max_cells, 0.5, edit rng)
  scale = [0, 1, -1, 100, -10_000, Int.max_value(), Int.min_value()][rng.below(7)]
  expected = plain_divide(plain_figures, plain_divisors, scale)
  check_call(seed, expected, () => divide(figures, divisors, scale))
}

pub fn compare_apportion(seed: u64, max_cells: Int) -> Kind {
  var rng = random.new(seed)
  sizes = drawn_sizes(edit rng)
  (own, others) = (some_of([0, 1, 2, 3], edit rng), some_of([0, 1, 2, 3, 4], edit rng))
  over = some_of(others.filter(dimension => not own.has(dimension)), edit rng)
  (totals, plain_totals) = drawn_table(own, sizes, max_cells, 0.5, edit rng)
  negative_rate = [0.0, 0.0, 0.0, 0.002, 0.3][rng.below(5)]
  (weights, plain_weights) = drawn_table(others, sizes, max_cells, negative_rate, edit rng)
  expected =
    plain_apportion(plain_totals, plain_weights, over, 4 * max_cells + 1000) else return :skipped
  check_call(seed, expected, () => apportion(totals, weights, borrowed(names_of(over))))
}
