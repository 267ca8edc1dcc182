// Makes and reads tables, for the tests and the scripts.

import random
import sparsetable { Table }

pub fn borrowed(texts: [Text]) -> List<Str> { texts.map(text => text[..]) }

// Builds a table from lines such as "steel 2025 70", which have the labels and then the amount.
pub fn table_of(dimensions: Str, lines: [Str]) -> Table {
  var table = Table.new(dimensions.words().list())
  for line in lines {
    words = line.words().list()
    amount = words[words.size - 1].to_int() else panic("a line ends with its amount")
    table.add(words[..words.size - 1], amount)
  }

  table
}

// Builds a table by adding 1 to `count` random cells. Each dimension comes with its number of
// labels.
pub fn scattered(dimensions: [(Str, Int)], count: Int, seed: u64) -> Table {
  var table = Table.new(dimensions.map(((name, _)) => name)), rng = random.new(seed)
  for _ in 0..count {
    labels = dimensions.map(((_, label_count)) => "{rng.below(label_count)}")
    table.add(borrowed(labels), 1)
  }

  table
}

// Returns the prefix with each number from 0 after it.
pub fn numbered(prefix: Str, count: Int) -> List<Text> { List.filled_by(count, n => "{prefix}{n}") }

// For each label, has the amount in the cell with that label in every dimension. So few figures
// take many bits of a key.
pub fn diagonal(dimensions: [Text], labels: [Text], amount: Int = 1) -> Table {
  var table = Table.new(borrowed(dimensions))
  for label in labels { table.add(List.filled(dimensions.size, label[..]), amount) }
  table
}

pub fn lines_of(table: Table) -> List<Text> {
  table.entries().map(entry => "{entry.labels.join(" ")} {entry.value}".trim())
}

// Has the dimensions d0 to d7 and the labels l0 to l255, which take all 64 bits of a key.
pub fn widest_diagonal() -> Table { diagonal(numbered("d", 8), numbered("l", 256)) }

// The cell of `widest_diagonal` that has this label in every dimension.
pub fn all_eight(label: Str) -> List<Str> { List.filled(8, label) }
