// Runs a contraction: multiplies tables where their labels match, and sums away the dimensions that
// aren't kept.

part of sparsetable

// Two operands to join. The tables are numbered from 0, and each join's result takes the next
// number.
pub type Join = schedule.Join

// A step joins two operands. Or it sums one table on its own, and the result keeps that table's
// number.
pub data PlannedStep { operands: List<Int>, dimensions: List<Text>, estimated_cells: F64 }

pub data Step {
  planned: PlannedStep,
  // The slots in use in its result. A figure that's too large for an Int may take several.
  cells: Int,
  // The multiplications that it made, or for a sum of one table, the cells that it added up.
  products: Int,
  index_bytes: Int,
  result_bytes: Int,
  // The most that was held during the step: the earlier results that were still needed, the index,
  // any regrouped cells, the sums of every lane, and the result.
  peak_bytes: Int,
}

pub data Answer { table: Table, memory: Memory, steps: List<Step> }

// Multiplies the tables, matching dimensions by name and cells by label, and sums away every
// dimension that isn't in `keep`. The answer has the kept dimensions, in the order given.
//
// The joins are made in the order that's estimated to be cheapest. If a step makes over ten times
// its estimated cells, those that remain are chosen again, unless that would cost more than it
// could save. The figures are exact, and only one in the answer can overflow. The tables are
// borrowed, so pass a list of your own as `tables.map(table => table)`.
pub fn contract(tables: [read Table], keep: [Str]) -> Answer fails Problem {
  matching = Matching.new(tables, keep)
  run(tables, matching, planner.cheapest_order(matching.network), may_choose_again: true)
}

// Returns the steps that `contract` would set out to take, without joining anything.
pub fn plan(tables: [read Table], keep: [Str]) -> List<PlannedStep> fails Problem {
  matching = Matching.new(tables, keep)
  steps = matching.steps(planner.cheapest_order(matching.network).joins)
  steps.map(step => matching.describe(step))
}

// Like `contract`, but makes the joins that it's given, in that order.
pub fn contract_in_order(tables: [read Table], keep: [Str], order: [Join]) -> Answer fails Problem {
  matching = Matching.new(tables, keep)
  if not schedule.is_complete(order, tables.size) { fail :bad_order }
  run(tables, matching, Order { joins: order }, may_choose_again: false)
}

fn run(tables: [read Table], matching: Matching, order: Order, may_choose_again: Bool) -> Answer
    fails Problem {
  var steps = matching.steps(order.joins)
  snapshots = tables.map(table => table.cells.snapshot())
  var operands = Operands { tables, snapshots, matching }
  var ledger = Ledger {}, replanner = Replanner.new()
  while ledger.steps.size < steps.size {
    at = ledger.steps.size
    operands.take_step(steps[at], seed: u64(at), edit ledger)
    if may_choose_again {
      replanner.review(matching.network, edit steps, at, ledger.steps[at].cells)
    }
  }

  answer = operands.take_answer(steps[steps.size - 1].result)
  ledger.add_answer(answer)
  peak = ledger.peak(snapshots, replanner, answer)
  memory = Memory.of(tables, matching, peak, answer.table.bytes(), order.search_bytes)
  Answer { table: take answer.table, memory, steps: take ledger.steps }
}

// What a step has made.
type Partial { figures: Figures, columns: List<Column> }

// What a contraction's steps can read: its tables, and the results that haven't been used yet.
type Operands {
  tables: [read Table],
  snapshots: [Snapshot],
  matching: read Matching,
  partials: Map<Int, Partial> = Map(),
  // The memory of those results' figures.
  partial_bytes: Int = 0,
}

// Makes the step's result, which takes the place of its operands.
fn Operands.take_step(edit self, step: schedule.Step, seed: u64, edit ledger: Ledger) {
  left = @side(step.left)
  right = if step.right is some(number) { @side(number) } else { Side.one() }
  joined = join.join(left, right, step.axes, seed, step.estimated_cells)
  ledger.add_step(@matching.describe(step), [left, right], joined, @partial_bytes)

  @free(step.left)
  if step.right is some(number) { @free(number) }
  @partial_bytes += joined.figures.bytes()
  @partials.put(step.result, Partial { figures: take joined.figures, columns: take joined.columns })
}

fn Operands.side(self, number: Int) -> Side {
  if @partials.get(number) is some(partial) { return Side.of(partial.figures, partial.columns) }
  @matching.side(number, @tables[number], @snapshots[number])
}

// A table is only borrowed, so there's nothing to free for one.
fn Operands.free(edit self, number: Int) {
  if @partials.swap_remove(number) is some(used) { @partial_bytes -= used.figures.bytes() }
}

// Makes a table of the last step's result.
fn Operands.take_answer(edit self, number: Int) -> Built fails Problem {
  Partial { figures, columns } = @partials.swap_remove(number) else panic("the last step made this")
  dimensions = @matching.kept_dimensions(columns)
  if first_by_labels(dimensions, figures.overflows()) is some(labels) { fail :overflow(labels) }
  Built.of(dimensions, figures.into_ints())
}
