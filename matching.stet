// Matches dimensions by name and labels by text, and gives each a number that all the tables share.
// A call then reads its tables, and names its results, through those numbers.

part of sparsetable

type Matching {
  // Each axis's labels, by the axis's name. Positions are the numbers of axes and of labels.
  labels: Map<Str, List<Str>>,
  keep: List<Int>,
  // For each table and each of its dimensions, the shared coordinate of each of its own.
  translations: List<List<List<Int>>>,
  // For each table, a limit on how many of its cells have labels that are all matched.
  most_cells: List<Int>,
  network: Network,
  // The most memory that it took to make this, on top of its own.
  scratch_bytes: Int,
}

// The room that a Str takes in a list, and an optional Int.
const pair_bytes = 2 * word_bytes

// What `sort_by_int` takes for each item.
const sorting_bytes = 2 * word_bytes

// One dimension of one table, by their positions.
data Holder { table: Int, dimension: Int }

fn Holder.labels_in(self, tables: [read Table]) -> read Labels {
  from tables

  tables[@table].dimensions[@dimension].labels
}

fn Matching.new(tables: [read Table], keep: [Str]) -> Matching fails Problem {
  if tables.is_empty() { fail :no_tables }
  check_distinct(keep)

  var holders = Map<Str, List<Holder>>()
  for number, table in tables {
    for at, dimension in table.dimensions {
      holders.get_or_insert(dimension.name, []).push(Holder { table: number, dimension: at })
    }
  }

  kept = keep.map(name => holders.position(name) else fail Problem.unknown_dimension(name))
  counts = tables.map(table => table.cells_per_label())
  var translations = counts.map(each => each.map(cells => List.filled(cells.size, rows.unmatched)))
  var labels = Map<Str, List<Str>>(), axes = List<Axis>(), axis_bytes = 0
  for name, sharing in holders {
    (common, used_bytes) = match_labels(tables, counts, sharing, edit translations)
    axis_bytes = max(axis_bytes, used_bytes)
    axes.push(Axis { label_count: common.size, uses: sharing.size })
    labels.put(name, common)
  }

  for axis in kept { axes[axis].uses += 1 }

  var shapes = List<Shape>(), most_cells = List<Int>()
  for number, table in tables {
    size = table.size()
    var shape = Shape { held: [], cells: F64(size) }, most = Int(size)
    for at, dimension in table.dimensions {
      axis = labels.position(dimension.name) else panic("every dimension was given an axis")
      shape.held.push(Held { axis, uses: 1 })
      matched = matched_cells(counts[number][at], translations[number][at])
      shape.cells *= if matched == 0 { 0.0 } else { F64(matched) / F64(size) }
      most = min(most, matched)
    }

    shapes.push(shape)
    most_cells.push(most)
  }

  // No join is made on an axis that only one table has, so that's left as if it were even.
  for number, edit axis in axes {
    sharing = holders.value_at(number)
    if sharing.size == 1 { continue }
    Measured { bands, spreads, peak_bytes } = spread.measure(sharing.map(holder => {
      own = counts[holder.table][holder.dimension]
      matched_counts(own, translations[holder.table][holder.dimension], axis.label_count)
    }))

    axis_bytes = max(axis_bytes, peak_bytes)
    axis.bands = bands
    for at, each in take spreads {
      shapes[sharing[at].table].held[sharing[at].dimension].spread = each
    }
  }

  Matching {
    labels,
    keep: kept,
    translations,
    most_cells,
    network: Network { axes, tables: shapes },
    scratch_bytes: bytes_of_lists(counts) + axis_bytes,
  }
}

// Renumbers an axis's labels in their sorted order. Only one table may have the axis, since a
// shared one's bands go by the numbers.
fn Matching.sort_labels(edit self, axis: Int) {
  edit texts = @labels.value_at(axis)
  var order = List.filled_by(texts.size, at => at), ranks = List.filled(texts.size, 0)
  sort_unstable(edit order, (a, b) => texts[a] < texts[b])
  for rank, shared in order { ranks[shared] = rank }
  texts = order.map(shared => texts[shared])
  for number, shape in @network.tables {
    at = shape.held.find_where(held => held.axis == axis) else continue
    for edit shared in @translations[number][at] {
      if shared != rows.unmatched { shared = ranks[shared] }
    }
  }

  used_bytes = 2 * heap.list(order.size, word_bytes) + heap.list(order.size, pair_bytes)
  @scratch_bytes = max(@scratch_bytes, used_bytes)
}

// Returns the memory that it holds for labels.
fn Matching.bytes(self) -> Int {
  var bytes = bytes_of_lists(@translations) + @network.bytes()
  for _, common in @labels { bytes += heap.list(common.size, pair_bytes) }
  bytes
}

fn bytes_of_lists(all: [List<List<Int>>]) -> Int {
  all.sum(lists => lists.sum(list => heap.list(list.size, word_bytes)))
}

// Returns one axis's labels and the memory that it took to find them, and fills in its
// translations.
//
// A product is zero unless each of its factors has a figure. So an axis only gets the labels that
// have one in every table with that dimension, and cells with other labels are never read. They're
// numbered in the largest table's order, so that its coordinates seldom need translating.
fn match_labels(
  tables: [read Table],
  cells_per_label: [List<List<Int>>],
  holders: [Holder],
  edit translations: [List<List<Int>>],
) -> (List<Str>, Int) {
  from tables

  // A matched label is in every holder, so only those of the one with the fewest are looked up.
  fewest = holders.min_by(holder => holder.labels_in(tables).count()) else panic("it has a holder")
  texts = fewest.labels_in(tables).texts

  // For each holder, its own coordinate for each of those texts.
  coordinates = holders.map(holder => {
    if holder == fewest { return List.filled_by(texts.size, at => some(at)) }
    holder.labels_in(tables).find_all(texts)
  })

  var is_matched = List.filled(texts.size, true)
  for number, holder in holders {
    counts = cells_per_label[holder.table][holder.dimension]
    for at, own in coordinates[number] {
      if own is not some(found) or counts[found] == 0 { is_matched[at] = false }
    }
  }

  largest =
    holders.find_max_by(holder => tables[holder.table].bytes()) else panic("it has a holder")
  var matched = List.filled_by(texts.size, at => at)
  matched.retain(at => is_matched[at])
  if holders[largest] != fewest {
    matched.sort_by_int(at => coordinates[largest][at] else panic("a matched label was found"))
  }

  for number, holder in holders {
    edit translation = translations[holder.table][holder.dimension]
    for shared, at in matched {
      translation[coordinates[number][at] else panic("a matched label was found")] = shared
    }
  }

  // Besides the coordinates, there were first the stamps of `find_all`, and then the other lists.
  finding_bytes = heap.list(texts.size, stamp_bytes)
  choosing_bytes = heap.list(texts.size, 1 + word_bytes) + heap.list(matched.size, sorting_bytes)
  used_bytes = holders.size * heap.list(texts.size, pair_bytes) + max(finding_bytes, choosing_bytes)
  (matched.map(at => texts[at][..]), used_bytes)
}

// Returns how many of a table's cells have a matched label in one dimension.
fn matched_cells(cells_per_label: [Int], translation: [Int]) -> Int {
  var matched = 0
  for at, count in cells_per_label {
    if translation[at] != rows.unmatched { matched += count }
  }

  matched
}

// Returns a table's number of cells under each of an axis's labels, by their shared coordinates.
fn matched_counts(cells_per_label: [Int], translation: [Int], label_count: Size) -> List<Int> {
  var counts = List.filled(label_count, 0)
  for at, shared in translation {
    if shared != rows.unmatched { counts[shared] = cells_per_label[at] }
  }

  counts
}

fn Matching.names(self, axes: [Int]) -> List<Text> { axes.map(axis => "{@labels.key_at(axis)}") }

fn Matching.check_width(self, axes: [Int]) fails Problem {
  if not @network.fits(axes) { fail :too_wide(@names(axes)) }
}

// Returns the steps of an order of joins. One that's too wide is refused, before any join is made.
fn Matching.steps(self, order: [Join]) -> List<schedule.Step> fails Problem {
  steps = @network.steps(order)

  // If the answer itself is too wide, no other order would help, so that's the one to report.
  @check_width(@keep)
  for step in steps { @check_width(step.axes) }
  steps
}

fn Matching.describe(self, step: schedule.Step) -> PlannedStep {
  PlannedStep {
    operands: if step.right is some(right) { [step.left, right] } else { [step.left] },
    dimensions: @names(step.axes),
    estimated_cells: step.estimated_cells,
  }
}

// Returns a table as one side of a join. `number` is its position among those that were matched.
fn Matching.side(self, number: Int, table: Table, snapshot: Snapshot) -> Side {
  Side {
    digits: [snapshot.pieces()],
    columns: @columns(number, table),
    size: @most_cells[number],
    store: table.cells,
  }
}

fn Matching.columns(self, number: Int, table: Table) -> List<Column> {
  from self

  List.filled_by(table.dimensions.size, at => {
    axis = @network.tables[number].held[at].axis
    Column {
      axis,
      label_count: @network.axes[axis].label_count,
      field: table.dimensions[at].field,
      translation: @translations[number][at],
    }
  })
}

// Returns the dimensions of an answer whose keys have these columns.
fn Matching.kept_dimensions(self, columns: [Column]) -> List<Dimension> {
  @keep.map(axis => Dimension {
    name: @labels.key_at(axis),
    labels: Labels.of(@labels.value_at(axis)),
    field: (columns.first_where(column => column.axis == axis)
      else panic("a kept axis is never summed away")).field,
  })
}
