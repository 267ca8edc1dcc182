import random
import sparsetable { Answer, Join, Table, contract, contract_in_order, plan }
import tasks
import ./helpers { borrowed, diagonal, lines_of, numbered, scattered, table_of }
import ./orders { every_order }

fn work(answer: Answer) -> Int { answer.steps.sum(step => step.products + step.cells) }

fn expect_cheapest(tables: [read Table], keep: [Str]) {
  chosen = contract(tables, keep)
  expect chosen.steps.map(step => step.planned) == plan(tables, keep)
  works = every_order(tables.size).map(order => work(contract_in_order(tables, keep, order)))
  expect work(chosen) == works.min()
  expect work(chosen) * 3 < (works.max() else 0)
}

test "a vector is applied first, wherever it's listed" {
  first = scattered([("i", 30), ("j", 30)], 150, seed: 1)
  second = scattered([("j", 30), ("k", 30)], 150, seed: 2)
  vector = scattered([("k", 30)], 60, seed: 3)
  expect_cheapest([first, second, vector], ["i"])
  expect_cheapest([first, vector, second], ["i"])
  expect_cheapest([vector, first, second], ["i"])
}

test "two halves are each made small before they meet" {
  first = scattered([("i", 4), ("j", 60)], 60, seed: 1)
  second = scattered([("j", 60), ("k", 2)], 60, seed: 2)
  third = scattered([("k", 2), ("l", 60)], 60, seed: 3)
  fourth = scattered([("l", 60), ("m", 4)], 60, seed: 4)
  steps = plan([first, second, third, fourth], ["i", "m"])
  expect steps.map(step => step.operands) == [[0, 1], [2, 3], [4, 5]]
}

test "if one table picks a year, no order multiplies the other years" {
  supply = scattered([("industry", 20), ("product", 10), ("year", 10)], 300, seed: 1)
  demand = scattered([("product", 10), ("region", 20)], 100, seed: 2)
  year = table_of("year", ["7 1"])
  supply_that_year = contract([supply, year], ["industry", "product"]).table
  needed = contract([supply_that_year, demand], ["industry", "region"]).steps[0].products
  for order in every_order(3) {
    steps = contract_in_order([supply, demand, year], ["industry", "region"], order).steps
    expect steps.all(step => step.products <= needed)
  }
}

test "a table that picks few cells is applied before the large join" {
  supply = scattered([("industry", 20), ("product", 20)], 400, seed: 1)
  demand = scattered([("product", 20), ("region", 20)], 400, seed: 2)
  picks = scattered([("industry", 20), ("product", 20)], 30, seed: 3)
  expect_cheapest([supply, demand, picks], ["industry", "region"])
}

// With these labels, each dimension takes 4 bits.
const sixteen = numbered("", 16)

test "an order that's too wide is refused, and the planner finds another" {
  left = diagonal(numbered("a", 10), sixteen)
  right = diagonal(numbered("b", 10), sixteen)
  bad = [Join { left: 0, right: 1 }, Join { left: 4, right: 2 }, Join { left: 5, right: 3 }]
  expect contract_in_order([left, right, left, right], [], bad) fails :too_wide(_)
  expect lines_of(contract([left, right, left, right], []).table) == ["256"]
}

test "an answer can take 64 bits, and no more" {
  left = diagonal(numbered("a", 10), sixteen)
  right = diagonal(numbered("b", 10), sixteen)
  names = numbered("a", 10) + numbered("b", 10)
  keep = borrowed(names)
  widest = contract([left, right], keep[..16]).table
  expect widest.size() == 256 and widest.get(List.filled(16, "15")) == 1
  expect contract([left, right], keep[..17]) fails :too_wide(_)
  expect plan([left, right], keep[..17]) fails :too_wide(_)
}

test "if every order is too wide, that's reported" {
  // Each pair of tables shares 20 bits, so any join of two has 80.
  pairs = List.filled_by(6, pair => List.filled_by(5, n => "p{pair}d{n}"))
  tables = [(0, 1, 2), (0, 3, 4), (1, 3, 5), (2, 4, 5)].map(
    ((a, b, c)) => diagonal(pairs[a] + pairs[b] + pairs[c], sixteen)
  )
  expect contract(tables.map(table => table), []) fails :too_wide(_)
}

test "a long chain is followed link by link, however it's listed" {
  var chain = [table_of("t0", ["now 1"])].list()
  for n in 0..60 {
    link = n * 7 % 60
    chain.push(table_of("t{link} t{link + 1}", ["now now 1", "now before 1", "before now 1"]))
  }

  answer = contract(chain.map(table => table), ["t60"])

  // These are the 60th and 61st Fibonacci numbers.
  expect lines_of(answer.table) == ["before 1548008755920", "now 2504730781961"]
  expect answer.steps.all(step => step.planned.dimensions.size == 1)
}

test "if the answer itself is too wide, that's what is reported" {
  names = numbered("a", 10) + numbered("b", 10)
  keep = names[..17].reversed()
  expect plan(
    [diagonal(names[..10], sixteen), diagonal(names[10..], sixteen)],
    borrowed(keep),
  ) fails :too_wide(keep)
}

// The test fails if planning holds more than about this much for each table.
fn expect_planned_in_little_memory(tables: [Table]) {
  limits = tasks.Limits { memory: 4000 * tables.size }
  steps = tasks.isolated(limits, f: () => plan(tables.map(table => table), []))
  expect steps.count(step => step.operands.size == 2) == tables.size - 1
}

test "planning a long chain takes little memory" {
  set_time_limit(120s)
  expect_planned_in_little_memory(List.filled_by(500, n => table_of("t{n} t{n + 1}", ["a a 1"])))
}

// The search keeps a shape for each of 1,023 sets of tables, which can't have every label in it.
test "planning ten tables takes memory in proportion to their labels, however uneven they are" {
  set_time_limit(120s)
  tables = List.filled_by(10, n => scattered([("firm", 3000), ("d{n / 2}", 9)], 15_000, u64(n)))
  limits = tasks.Limits { memory: 100 * 3000 * tables.size }
  steps = tasks.isolated(limits, f: () => plan(tables.map(table => table), ["firm"]))
  expect steps.size == 9
}

test "planning takes little memory, whichever dimensions the tables share" (
  seed: u64,
  name_count: u8,
) {
  set_time_limit(120s)
  var rng = random.new(seed)
  expect_planned_in_little_memory(List.filled_by(150, _ => {
    names = Set.of(List.filled_by(rng.below(3), _ => "d{rng.below(Int(name_count) + 1)}")).keys()
    dimensions = names.map(name => (name[..], if name == "d0" { 9 } else { 1 }))
    scattered(dimensions, rng.between(1, 9), rng.next())
  }))
}
