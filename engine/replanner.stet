// Follows a contraction's steps, and chooses the joins that remain again when a result turns out
// far larger than its estimate.

import ./join { indexes_left }
import ./planner
import ./schedule { Join, Network, Progress, Shape, Step, joins_in }

// A step may make this many times its estimated cells, and leave the order as it is.
const tolerance = 10.0

pub type Replanner {
  // Its results have their real sizes.
  progress: Progress = Progress {},
  // The most memory that it has kept between steps, and the most that it has needed besides.
  pub readonly held_bytes: Int = 0,
  pub readonly scratch_bytes: Int = 0,
}

pub fn Replanner.new() -> Replanner { Replanner {} }

// Takes note that the step at `at` made this many cells, and may replace the steps after it. It has
// to be called after each step in turn.
pub fn Replanner.review(edit self, network: Network, edit steps: List<Step>, at: Int, cells: Int) {
  if at == steps.size - 1 { return }

  result = network.follow(edit @progress, steps[at]).result
  @progress.results[result].cells = F64(cells)
  @held_bytes = max(@held_bytes, @progress.bytes())
  if F64(cells) > tolerance * steps[at].estimated_cells
      and @choose_again(network, steps[at + 1..]) is some(chosen) {
    steps.truncate(at + 1)
    steps.extend(chosen)
  }
}

// Returns steps to take in place of those that were planned, or none if choosing them would cost
// more than it could save.
fn Replanner.choose_again(edit self, network: Network, planned: [Step]) -> List<Step>? {
  joins = joins_in(planned)
  kept = network.steps_after(@progress, joins)
  first_result = network.tables.size + @progress.join_count
  numbers = planner.line_up(operands_at_hand(joins, first_result))
  shapes: List<read Shape> = numbers.map(number => network.shape_of(@progress, number))

  // Working out steps takes a copy of the results' shapes, and a join's is no larger than its
  // operands'.
  shape_bytes = shapes.sum(shape => shape.bytes())
  @scratch_bytes = max(@scratch_bytes, schedule.bytes_of(kept) + shape_bytes)
  if change_in_work(planned, kept) <= F64(planner.choosing_work(network, shapes)) { return none }

  order = planner.order_of(network, shapes.map(shape => network.summed(shape)))
  renumbering = numbers + List.filled_by(joins.size, n => first_result + n)
  chosen = network.steps_after(@progress, order.joins.map(join => {
    oriented(network, renumbering[join.left], renumbering[join.right])
  }))

  step_bytes = schedule.bytes_of(kept) + schedule.bytes_of(chosen)
  @scratch_bytes = max(@scratch_bytes, step_bytes + order.search_bytes + 2 * shape_bytes)

  // With many operands the planner may miss an order that fits, and the planned one is known to.
  if chosen.all(step => network.fits(step.axes)) { chosen } else { kept }
}

// Returns the operands of these joins that already exist, and so are numbered below their results.
fn operands_at_hand(joins: [Join], first_result: Int) -> List<Int> {
  var numbers = joins.map(join => join.left) + joins.map(join => join.right)
  numbers.retain(number => number < first_result)
  numbers
}

// Joins a table and a result so that, if they have as many cells, it's the table that's indexed.
// Its own map may do for that, where a result's index would take several times its own memory.
fn oriented(network: Network, left: Int, right: Int) -> Join {
  (indexed, scanned) = if indexes_left(1, 1) { (left, right) } else { (right, left) }
  if network.is_table(scanned) and not network.is_table(indexed) {
    Join { left: right, right: left }
  } else {
    Join { left, right }
  }
}

// Returns how far the estimated work of the same steps has moved, which is about the most that
// another order could save, since theirs was the cheapest before. Their whole work wouldn't do: one
// large join that no order avoids would then have the order chosen again after every step.
fn change_in_work(before: [Step], after: [Step]) -> F64 {
  require before.size == after.size

  var change = 0.0
  for at, step in before { change += (work(after[at]) - work(step)).abs() }
  change
}

fn work(step: Step) -> F64 { step.estimated_products + step.estimated_cells }
