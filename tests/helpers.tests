import random
import sim
import sparsetable { Join, Table }

// Builds a table from lines such as "steel 2025 70", which have the labels and then the amount.
pub fn table_of(dimensions: Str, lines: [Str]) -> Table {
  var table = Table.new(dimensions.words().list())
  for line in lines {
    words = line.words().list()
    amount = words[words.size - 1].to_int() else panic("a line ends with its amount")
    table.add(words[..words.size - 1], amount)
  }

  table
}

// Builds a table by adding 1 to `count` random cells. Each dimension comes with its number of
// labels.
pub fn scattered(dimensions: [(Str, Int)], count: Int, seed: u64) -> Table {
  var table = Table.new(dimensions.map(((name, _)) => name)), rng = random.new(seed)
  for _ in 0..count {
    labels = dimensions.map(((_, label_count)) => "{rng.below(label_count)}")
    table.add(labels.map(label => label[..]), 1)
  }

  table
}

// Returns the prefix with each number from 0 after it.
pub fn numbered(prefix: Str, count: Int) -> List<Text> { List.filled_by(count, n => "{prefix}{n}") }

// For each label, has the amount in the cell with that label in every dimension. So few figures
// take many bits of a key.
pub fn diagonal(dimensions: [Text], labels: [Text], amount: Int = 1) -> Table {
  var table = Table.new(dimensions.map(name => name[..]))
  for label in labels { table.add(List.filled(dimensions.size, label[..]), amount) }
  table
}

pub fn lines_of(table: Table) -> List<Text> {
  table.entries().map(entry => "{entry.labels.join(" ")} {entry.value}".trim())
}

// Returns the order that joins each table to the result of those before it.
pub fn in_turn(table_count: Int) -> List<Join> {
  List.filled_by(table_count - 1, n => {
    Join { left: if n == 0 { 0 } else { table_count + n - 1 }, right: n + 1 }
  })
}

// Returns every way to join this many tables, apart from swapping a join's two sides.
pub fn every_order(table_count: Int) -> List<List<Join>> {
  orders_of(List.filled_by(table_count, n => n), table_count)
}

fn orders_of(operands: [Int], next: Int) -> List<List<Join>> {
  if operands.size == 1 { return [[]] }
  var orders = List<List<Join>>()
  for at, left in operands {
    for right in operands[at + 1..] {
      rest = operands.filter(operand => operand != left and operand != right) + [next]
      for order in orders_of(rest, next + 1) { orders.push([Join { left, right }] + order) }
    }
  }

  orders
}

// Stet can't give a record's size, so the memory figures have those written out.
pub fn expect_item_bytes<T>(bytes: Int, make: fn() -> T) {
  allocated = sim.bytes_allocated(() => { expect List.filled_by(1000, _ => make()).size == 1000 })
  expect allocated / 1000 == bytes
}

// Has the dimensions d0 to d7 and the labels l0 to l255, which take all 64 bits of a key.
pub fn widest_diagonal() -> Table { diagonal(numbered("d", 8), numbered("l", 256)) }

// The cell of `widest_diagonal` that has this label in every dimension.
pub fn all_eight(label: Str) -> List<Str> { List.filled(8, label) }
