// Shows how much faster the package's joins are than plain ones that use the standard Map, on
// random accounts, and checks that the two agree. The argument is the number of cells in the
// largest table.

import random
import sparsetable { Answer, Table, contract }
import /tests/checks { check }
import ./timing { timed }

const industries = 500
const products = 5000
const regions = 200
const years = 30

data Figure { coordinates: List<Int>, value: Int }

fn random_figures(count: Int, label_counts: [Int], seed: u64) -> List<Figure> {
  var rng = random.new(seed)
  List.filled_by(count, _ => Figure {
    coordinates: label_counts.map(label_count => rng.below(label_count)),
    value: rng.below(2001) - 1000,
  })
}

fn load(dimensions: [Str], figures: [Figure]) -> Table {
  names = List.filled_by(products, n => "{n}")
  var table = Table.new(dimensions), labels = List<Str>()
  for figure in figures {
    labels.clear()
    for coordinate in figure.coordinates { labels.push(names[coordinate]) }
    table.add(labels, figure.value)
  }

  table
}

// Joins supply (industry, product, region, year) with a table whose first dimension is the product.
fn plain_join(
  supply: [Figure],
  other: [Figure],
  key: fn([Int], [Int]) -> (Int, Int, Int),
) -> Map<(Int, Int, Int), Int> {
  by_product = other.group_by(figure => figure.coordinates[0])
  var sums = Map<(Int, Int, Int), Int>()
  for left in supply {
    matches = by_product.get(left.coordinates[1]) else continue
    for right in matches {
      sums.get_or_insert(key(left.coordinates, right.coordinates), 0) += left.value * right.value
    }
  }

  sums.retain((_, value) => value != 0)
  sums
}

fn compare(name: Str, answer: Answer, plain: Map<(Int, Int, Int), Int>) {
  check(answer.table.size() == plain.size, name)
  for (a, b, c), value in plain {
    check(answer.table.get(["{a}", "{b}", "{c}"]) == value, name)
  }

  made = answer.steps.sum(step => step.products).with_commas()
  megabytes = answer.memory.peak_bytes / 1_000_000
  Console.print("  {made} products, {plain.size.with_commas()} cells, a peak of {megabytes} MB")
}

fn main() {
  count = Env.args().first()?.to_int() else 5_000_000
  supply_figures = random_figures(count, [industries, products, regions, years], seed: 1)
  price_figures = random_figures(products, [products], seed: 2)
  use_figures = random_figures(products * 4, [products, industries], seed: 3)
  dimensions = ["industry", "product", "region", "year"]
  supply = timed("load", () => load(dimensions, supply_figures))
  prices = load(["product"], price_figures)
  use = load(["product", "buyer"], use_figures)

  valued =
    timed("value at prices", () => contract([supply, prices], ["industry", "region", "year"]))
  compare("prices", valued, timed("  with a plain Map", () => {
    plain_join(supply_figures, price_figures, (left, _) => (left[0], left[2], left[3]))
  }))

  flows =
    timed("flows between industries", () => contract([supply, use], ["industry", "buyer", "year"]))
  compare("flows", flows, timed("  with a plain Map", () => {
    plain_join(supply_figures, use_figures, (left, right) => (left[0], right[1], left[3]))
  }))

  _ = timed("join two large tables", () => contract([supply, supply], ["region"]))
  _ = timed("join four tables", () => contract([supply, use, prices, supply], ["buyer", "year"]))

  // `add_table` would be faster, and adding.stet times that. This is here to time the order in
  // which `each` visits cells. With the same labels and hash in both tables, a bad one would pile
  // them up.
  var merged = copy supply
  more = load(
    dimensions,
    supply_figures[..count / 10]
      + random_figures(count, [industries, products, regions, years], seed: 4),
  )
  timed("feed `each` into `add`", () => more.each((labels, value) => merged.add(labels, value)))
}
