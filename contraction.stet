// Runs a contraction: multiplies tables where their labels match, and sums away the dimensions that
// aren't kept.

part of sparsetable

// Two operands to join. The tables are numbered from 0, and each join's result takes the next
// number.
pub type Join = schedule.Join

// A step joins two operands. Or it sums one table on its own, and the result keeps that table's
// number.
pub data PlannedStep { operands: List<Int>, dimensions: List<Text>, estimated_cells: F64 }

pub data Step {
  planned: PlannedStep,
  // The slots in use in its result. A figure that's too large for an Int may take several.
  cells: Int,
  // The multiplications that it made, or for a sum of one table, the cells that it added up.
  products: Int,
  index_bytes: Int,
  result_bytes: Int,
  // The most that was held during the step: the earlier results that were still needed, the index,
  // any regrouped cells, the sums of every lane, and the result.
  peak_bytes: Int,
}

// The first three figures are the memory of hash slots, join indexes and the cells and sums that a
// step works with. Small buffers aren't counted.
pub data Memory {
  // What the given tables take, counting one each time that it's given.
  input_bytes: Int,
  // The most that was held at once on top of the inputs, including the answer.
  peak_bytes: Int,
  // What the answer's table takes.
  result_bytes: Int,
  // The most that was held at once for labels, on top of the inputs: to match them, to plan, and in
  // the answer. It may be up to about twice the real amount.
  label_bytes: Int,
}

pub data Answer { table: Table, memory: Memory, steps: List<Step> }

// Multiplies the tables, matching dimensions by name and cells by label, and sums away every
// dimension that isn't in `keep`. The answer has the kept dimensions, in the order given.
//
// The joins are made in the order that's estimated to be cheapest. If a step makes over ten times
// its estimated cells, those that remain are chosen again, unless that would cost more than it
// could save. The figures are exact, and only one in the answer can overflow. The tables are
// borrowed, so pass a list of your own as `tables.map(table => table)`.
pub fn contract(tables: [read Table], keep: [Str]) -> Answer fails Problem {
  matching = Matching.new(tables, keep)
  run(tables, matching, planner.cheapest_order(matching.network), may_choose_again: true)
}

// Returns the steps that `contract` would set out to take, without joining anything.
pub fn plan(tables: [read Table], keep: [Str]) -> List<PlannedStep> fails Problem {
  matching = Matching.new(tables, keep)
  steps = matching.steps(planner.cheapest_order(matching.network).joins)
  steps.map(step => matching.describe(step))
}

// Like `contract`, but makes the joins that it's given, in that order.
pub fn contract_in_order(tables: [read Table], keep: [Str], order: [Join]) -> Answer fails Problem {
  matching = Matching.new(tables, keep)
  if not schedule.is_complete(order, tables.size) { fail :bad_order }
  run(tables, matching, Order { joins: order }, may_choose_again: false)
}

// What a step has made.
type Partial { figures: Figures, columns: List<Column> }

fn run(tables: [read Table], matching: Matching, order: Order, may_choose_again: Bool) -> Answer
    fails Problem {
  var steps = matching.steps(order.joins)
  snapshots = tables.map(table => table.cells.snapshot())
  var partials = Map<Int, Partial>(), record = List<Step>(), held_bytes = 0, reading_bytes = 0
  var replanner = Replanner.new()
  while record.size < steps.size {
    at = record.size
    step = steps[at]
    left = operand(step.left, tables, snapshots, matching, partials)
    right = if step.right is some(number) {
      operand(number, tables, snapshots, matching, partials)
    } else {
      Side.one()
    }

    // The sides are read one after the other.
    reading_bytes =
      max(reading_bytes, max(rows.reading_bytes(left.columns), rows.reading_bytes(right.columns)))
    joined = join.join(left, right, step.axes, seed: u64(at), step.estimated_cells)
    done = Step {
      planned: matching.describe(step),
      cells: joined.figures.size(),
      products: joined.products,
      index_bytes: joined.index_bytes,
      result_bytes: joined.figures.bytes(),
      peak_bytes: held_bytes + joined.peak_bytes,
    }

    held_bytes += done.result_bytes
    for number in done.planned.operands {
      if partials.swap_remove(number) is some(used) { held_bytes -= used.figures.bytes() }
    }

    record.push(done)
    partials.put(step.result, Partial {
      figures: take joined.figures,
      columns: take joined.columns,
    })

    if may_choose_again {
      replanner.review(matching.network, edit steps, at, record[at].cells)
    }
  }

  last = partials.swap_remove(steps[steps.size - 1].result) else panic("the last step made this")
  Built { table, peak_bytes, label_scratch_bytes } = last.into_table(matching)
  edit last_step = record[record.size - 1]
  last_step.result_bytes = table.bytes()
  last_step.peak_bytes = max(last_step.peak_bytes, peak_bytes)

  running_bytes = snapshots.sum(snapshot => snapshot.bytes())
    + record.sum(step => step.own_bytes())
    + replanner.held_bytes
    + max(max(reading_bytes, replanner.scratch_bytes), table.label_bytes() + label_scratch_bytes)
  memory = Memory {
    input_bytes: tables.sum(input => input.bytes()),
    peak_bytes: record.map(step => step.peak_bytes).max() else panic("there's always a step"),
    result_bytes: table.bytes(),
    label_bytes: matching.label_peak(order, running_bytes),
  }

  Answer { table, memory, steps: record }
}

// Allowances for the small records that a call keeps for each table, step and dimension. They're
// measured, and test/label_memory.stet compares them with the heap.
const bytes_per_table = 400
const bytes_per_step = 400
const bytes_per_dimension = 200

// Returns the most that a call held for labels. The matching is held throughout, and with it what
// was needed to make it, then to plan, and then to run the steps.
fn Matching.label_peak(self, order: Order, running_bytes: Int) -> Int {
  shapes = @network.tables
  records = shapes.sum(shape => bytes_per_table + shape.held.size * bytes_per_dimension)

  // Planning has up to two copies of the shapes. A join's shape is no larger than its operands'.
  planning_bytes = order.search_bytes + 2 * shapes.sum(shape => shape.bytes())
  records + @bytes() + max(@scratch_bytes, max(planning_bytes, running_bytes))
}

fn Step.own_bytes(self) -> Int {
  bytes_per_step
    + @planned.dimensions.sum(name => heap.handle_bytes + word_bytes + heap.block(name.size))
}

fn operand(
  number: Int,
  tables: [read Table],
  snapshots: [Snapshot],
  matching: Matching,
  partials: Map<Int, Partial>,
) -> Side {
  if partials.get(number) is some(partial) { return Side.of(partial.figures, partial.columns) }
  matching.side(number, tables[number], snapshots[number])
}

fn Partial.into_table(take self, matching: Matching) -> Built fails Problem {
  dimensions = matching.kept_dimensions(@columns)
  if first_by_labels(dimensions, @figures.overflows()) is some(labels) { fail :overflow(labels) }
  Built.of(dimensions, (take @figures).into_ints())
}
