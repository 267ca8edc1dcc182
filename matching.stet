// Matches dimensions by name and labels by text, and gives each a number that all the tables share.

part of sparsetable

type Matching {
  // Each axis's labels, by the axis's name. Positions are the numbers of axes and of labels.
  labels: Map<Str, Set<Str>>,
  keep: List<Int>,
  // For each table and each of its dimensions, the shared coordinate of each of its own.
  translations: List<List<List<Int>>>,
  network: Network,
}

// A product is zero unless each of its factors has a figure. So an axis only gets the labels that
// have one in every table with that dimension, and cells with other labels are never read.
fn Matching.new(tables: [read Table], keep: [Str]) -> Matching fails Problem {
  if tables.is_empty() { fail :no_tables }
  check_distinct(keep)

  counts = tables.map(table => table.dimensions.map(dimension => table.cells_per_label(dimension)))
  var labels = Map<Str, Set<Str>>()
  for number, table in tables {
    for at, dimension in table.dimensions {
      in_use = dimension.labels_in_use(counts[number][at])
      if edit labels.get(dimension.name) is some(common) {
        common.retain(label => in_use.has(label))
      } else {
        labels.put(dimension.name, in_use)
      }
    }
  }

  kept = keep.map(name => labels.position(name) else fail Problem.unknown_dimension(name))
  var axes = labels.map((_, common) => Axis { label_count: common.size, uses: 0 })
  for axis in kept { axes[axis].uses += 1 }

  var translations = List<List<List<Int>>>(), shapes = List<Shape>()
  for number, table in tables {
    var shape = Shape { held: [], cells: F64(table.size()) }
    translations.push([])
    for at, dimension in table.dimensions {
      axis = labels.position(dimension.name) else panic("every dimension was given an axis")
      translation = dimension.translation(labels.value_at(axis))
      axes[axis].uses += 1
      shape.held.push(Held { axis, uses: 1 })
      shape.cells *= matched_share(counts[number][at], translation)
      translations[number].push(translation)
    }

    shapes.push(shape)
  }

  Matching { labels, keep: kept, translations, network: Network { axes, tables: shapes } }
}

// Returns the share of a table's cells whose label in one dimension is matched.
fn matched_share(cells_per_label: [Int], translation: [Int]) -> F64 {
  var matched = 0
  for at, count in cells_per_label {
    if translation[at] != rows.unmatched { matched += count }
  }

  if matched == 0 { 0.0 } else { F64(matched) / F64(cells_per_label.sum()) }
}

fn Matching.names(self, axes: [Int]) -> List<Text> { axes.map(axis => "{@labels.key_at(axis)}") }

fn Matching.fields(self, axes: [Int]) -> List<Field> fails Problem {
  packing.tight_fields(@network.label_counts(axes)) else fail :too_wide(@names(axes))
}

fn Table.cells_per_label(self, dimension: Dimension) -> List<Int> {
  var counts = List.filled(dimension.labels.count(), 0)
  if counts.is_empty() { return counts }

  // A vacant slot's key is 0, which reads as the first label.
  for cell in @cells.slots {
    counts[dimension.field.unpack(cell.key)] += Int(cell.value != 0)
  }

  counts
}

fn Dimension.labels_in_use(self, cells_per_label: [Int]) -> Set<Str> {
  from self

  var in_use = Set<Str>()
  for at, count in cells_per_label {
    if count > 0 { _ = in_use.add(@labels.texts[at]) }
  }

  in_use
}

fn Dimension.translation(self, common: Set<Str>) -> List<Int> {
  List.filled_by(@labels.count(), at => common.position(@labels.texts[at]) else rows.unmatched)
}
