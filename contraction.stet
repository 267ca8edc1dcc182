// Runs a contraction: multiplies tables where their labels match, and sums away the dimensions that
// aren't kept.

part of sparsetable

// Two operands to join. The tables are numbered from 0, and each join's result takes the next
// number.
pub type Join = schedule.Join

// A step joins two operands. Or it sums one table on its own, and the result keeps that table's
// number.
pub data PlannedStep { operands: List<Int>, dimensions: List<Text>, estimated_cells: F64 }

pub data Step {
  planned: PlannedStep,
  // The slots in use in its result. A figure that's too large for an Int may take several.
  cells: Int,
  // The multiplications that it made, or for a sum of one table, the cells that it added up.
  products: Int,
  index_bytes: Int,
  result_bytes: Int,
  // The most that was held during the step: the earlier results that were still needed, the index,
  // any regrouped cells, the sums of every lane, and the result.
  peak_bytes: Int,
}

// The memory of hash slots, join indexes and the cells and sums that a step works with.
// Labels and small buffers aren't counted.
pub data Memory {
  // What the given tables take, counting one each time that it's given.
  input_bytes: Int,
  // The most that was held at once on top of the inputs, including the answer.
  peak_bytes: Int,
  // What the answer's table takes.
  result_bytes: Int,
}

pub data Answer { table: Table, memory: Memory, steps: List<Step> }

// Multiplies the tables, matching dimensions by name and cells by label, and sums away every
// dimension that isn't in `keep`. The answer has the kept dimensions, in the order given.
//
// The joins are made in the order that's estimated to be cheapest. The figures are exact, and only
// one in the answer can overflow. The tables are borrowed, so pass a list of your own as
// `tables.map(table => table)`.
pub fn contract(tables: [read Table], keep: [Str]) -> Answer fails Problem {
  matching = Matching.new(tables, keep)
  run(tables, matching, matching.cheapest_steps())
}

// Returns the steps that `contract` would take, without joining anything.
pub fn plan(tables: [read Table], keep: [Str]) -> List<PlannedStep> fails Problem {
  matching = Matching.new(tables, keep)
  steps = matching.cheapest_steps()
  matching.check_widths(steps)
  steps.map(step => matching.describe(step))
}

// Like `contract`, but makes the joins that it's given, in that order.
pub fn contract_in_order(tables: [read Table], keep: [Str], order: [Join]) -> Answer fails Problem {
  matching = Matching.new(tables, keep)
  if not schedule.is_complete(order, tables.size) { fail :bad_order }
  run(tables, matching, matching.network.steps(order))
}

// What a step has made.
type Partial { figures: Figures, columns: List<Column> }

fn run(tables: [read Table], matching: Matching, steps: [schedule.Step]) -> Answer fails Problem {
  matching.check_widths(steps)

  snapshots = tables.map(table => table.cells.snapshot())
  var partials = Map<Int, Partial>(), record = List<Step>(), held_bytes = 0
  for at, step in steps {
    left = operand(step.left, tables, snapshots, matching, partials)
    right = if step.right is some(number) {
      operand(number, tables, snapshots, matching, partials)
    } else {
      Side.one()
    }

    joined = join.join(left, right, step.axes, seed: u64(at), step.estimated_cells)
    done = Step {
      planned: matching.describe(step),
      cells: joined.figures.size(),
      products: joined.products,
      index_bytes: joined.index_bytes,
      result_bytes: joined.figures.bytes(),
      peak_bytes: held_bytes + joined.peak_bytes,
    }

    held_bytes += done.result_bytes
    for number in done.planned.operands {
      if partials.swap_remove(number) is some(used) { held_bytes -= used.figures.bytes() }
    }

    record.push(done)
    partials.put(step.result, Partial {
      figures: take joined.figures,
      columns: take joined.columns,
    })
  }

  last = partials.swap_remove(steps[steps.size - 1].result) else panic("the last step made this")
  (table, table_peak_bytes) = last.into_table(matching)
  edit last_step = record[record.size - 1]
  last_step.result_bytes = table.bytes()
  last_step.peak_bytes = max(last_step.peak_bytes, table_peak_bytes)

  memory = Memory {
    input_bytes: tables.sum(input => input.bytes()),
    peak_bytes: record.map(step => step.peak_bytes).max() else panic("there's always a step"),
    result_bytes: table.bytes(),
  }

  Answer { table, memory, steps: record }
}

// Refuses an order that's too wide, before any join is made.
fn Matching.check_widths(self, steps: [schedule.Step]) fails Problem {
  // If the answer itself is too wide, no other order would help, so that's the one to report.
  @check_width(@keep)
  for step in steps { @check_width(step.axes) }
}

fn Matching.cheapest_steps(self) -> List<schedule.Step> {
  @network.steps(planner.cheapest_order(@network))
}

fn Matching.describe(self, step: schedule.Step) -> PlannedStep {
  PlannedStep {
    operands: if step.right is some(right) { [step.left, right] } else { [step.left] },
    dimensions: @names(step.axes),
    estimated_cells: step.estimated_cells,
  }
}

fn operand(
  number: Int,
  tables: [read Table],
  snapshots: [Snapshot],
  matching: Matching,
  partials: Map<Int, Partial>,
) -> Side {
  if partials.get(number) is some(partial) { return Side.of(partial.figures, partial.columns) }

  table = tables[number]
  columns = List.filled_by(table.dimensions.size, at => {
    axis = matching.network.tables[number].held[at].axis
    Column {
      axis,
      label_count: matching.network.axes[axis].label_count,
      field: table.dimensions[at].field,
      translation: matching.translations[number][at],
    }
  })

  size = matching.most_cells[number]
  Side { digits: [snapshots[number].pieces()], columns, size, store: table.cells }
}

// Also returns the most bytes that were held while the table was made.
fn Partial.into_table(take self, matching: Matching) -> (Table, Int) fails Problem {
  var dimensions = matching.keep.map(axis => Dimension {
    name: matching.labels.key_at(axis),
    labels: Labels.of(matching.labels.value_at(axis)),
    field: (@columns.first_where(column => column.axis == axis)
      else panic("a kept axis is never summed away")).field,
  })

  // Of several cells that overflow, the first by its labels is reported, so that the order of
  // loading or joining makes no difference.
  var first: List<Str>? = none
  @figures.each_overflow(key => {
    labels = dimensions.map(dimension => dimension.label_in(key))
    if first is not some(earlier) or labels < earlier { first = labels }
  })

  if first is some(labels) { fail :overflow(owned(labels)) }
  cells = (take @figures).into_ints()
  count_all(edit dimensions, blocks.pieces_of(cells))
  map = CellMap.of(cells)
  peak_bytes = map.peak_bytes
  (Table { dimensions, cells: Store.of(map) }, peak_bytes)
}

// Sets each label's count of cells.
fn count_all(edit dimensions: [Dimension], cells: [Piece]) {
  // Each lane has counts of its own, which only pays if there are far more cells than labels.
  words = pieces.word_count(cells)
  label_count = dimensions.sum(dimension => Int(dimension.labels.count()))
  lanes = min(pieces.lanes_for(words), words / (8 * label_count + 1) + 1)
  counted = parallel.map(pieces.share_out(cells, lanes), lane => {
    var counts = dimensions.map(dimension => List.filled(dimension.labels.count(), 0))
    pieces.each_batch(lane, (edit keys, edit _) => {
      for at, dimension in dimensions { count_keys(edit counts[at], dimension.field, keys) }
    })

    counts
  })

  for at, edit dimension in dimensions {
    dimension.cell_counts =
      List.filled_by(dimension.labels.count(), label => counted.sum(lane => lane[at][label]))
  }
}

fn count_keys(edit counts: [Int], field: Field, keys: [u64]) {
  for key in keys { counts[field.unpack(key)] += 1 }
}
