// Random contractions whose dimensions go together, so that their order is often chosen again. Most
// of the tables are made from the same few responses, as if to one survey.

import random
import sparsetable { Table }
import ./plain_by_joins { labels_of, names_of, some_of }
import ./helpers { borrowed }

pub data Survey { tables: List<Table>, keep: List<Text> }

// No result can have more cells than there are combinations of these.
const label_counts = [300, 60, 12, 3]

pub fn Survey.drawn(seed: u64, table_count: Int, response_count: Int) -> Survey {
  var rng = random.new(seed)
  (is_uneven, huge_count) = (rng.chance(0.5), [0, 0, 1, 2][rng.below(4)])
  responses = List.filled_by(response_count, _ => drawn_response(is_uneven, edit rng))
  all = List.filled_by(label_counts.size, dimension => dimension)
  tables = List.filled_by(table_count, n => {
    var dimensions = some_of(all, edit rng)
    if rng.chance(0.5) { dimensions = Set.of([0, 1] + dimensions).keys() }
    var names = names_of(dimensions)

    // A dimension of its own has to be summed away first.
    has_own = rng.chance(0.15)
    if has_own { names.push("own {n}") }
    var table = Table.new(borrowed(names))
    amounts = if n < huge_count { [1 << 40, -(1 << 40)] } else { [1, -1] }
    for response in responses {
      if rng.chance(0.02) { continue }
      var labels = labels_of(dimensions.map(dimension => response[dimension]))
      if has_own { labels.push("{rng.below(2)}") }
      if table.get(borrowed(labels)) == 0 { table.add(borrowed(labels), amounts[rng.below(2)]) }
    }

    table
  })

  names = Set.of(tables.flat_map(table => table.dimension_names())).keys()
  keep = names.filter(name => not name.starts_with("own") and rng.chance(0.4)).map(name => "{name}")
  Survey { tables, keep }
}

fn drawn_response(is_uneven: Bool, edit rng: random.Rng) -> List<Int> {
  label_counts.map(count => rng.below(if is_uneven { 1 + rng.below(count) } else { count }))
}

pub fn Survey.inputs(self) -> List<read Table> { @tables.map(table => table) }

pub fn Survey.kept(self) -> List<Str> { borrowed(@keep) }
