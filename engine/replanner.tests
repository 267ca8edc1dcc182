import random
import tasks
import ./networks { made_uneven, random_network, width_of }
import ./schedule { Axis, Held }
import /tests/orders { in_turn, joins }

// Has three tables by firm and product, one by product and industry, and one by industry. The
// answer is by firm.
fn firms_network(firms: Size, products: Size, industries: Size, cells: F64) -> Network {
  sizes = [cells, cells, cells, F64(products * industries), F64(industries)]
  tables: List<List<Int>> = [[0, 1], [0, 1], [0, 1], [1, 2], [2]]
  Network {
    axes: [(firms, 4), (products, 4), (industries, 2)].map(((label_count, uses)) => Axis {
      label_count,
      uses,
    }),
    tables: List.filled_by(5, at => Shape {
      held: tables[at].map(axis => Held { axis, uses: 1 }),
      cells: sizes[at],
    }),
  }
}

fn after_first_step(network: Network, cells: Int) -> List<Step> {
  var steps = network.steps(in_turn(5)), replanner = Replanner.new()
  replanner.review(network, edit steps, 0, cells)
  steps
}

test "ten times the estimate changes nothing, and one cell more has the rest chosen again" {
  network = firms_network(20_000, 500, 100, cells: 100_000.0)
  planned = network.steps(in_turn(5))
  expect planned[0].estimated_cells == 1000.0
  expect after_first_step(network, 10_000) == planned

  steps = after_first_step(network, 10_001)
  expect steps[0] == planned[0] and steps[1].estimated_cells == 100.01
}

test "a result at its real size can change the order, and it goes on a table's left" {
  steps = after_first_step(firms_network(20_000, 500, 100, cells: 100_000.0), 100_000)
  expect joins_in(steps) == joins([(0, 1), (5, 2), (3, 4), (6, 7)])
  expect steps.map(step => step.result) == [5, 6, 7, 8]
}

test "the steps and their estimates stay, if choosing would cost more than it could save" {
  network = firms_network(200, 50, 10, cells: 100.0)
  expect after_first_step(network, 100) == network.steps(in_turn(5))
}

test "a large join that no result has made larger isn't a reason to choose again" {
  var network = firms_network(200, 50, 10, cells: 100.0)
  network.axes.push(Axis { label_count: 1 << 20, uses: 2 })
  network.tables.grow_by(2, Shape { held: [Held { axis: 3, uses: 1 }], cells: 1.0e6 })
  planned = network.steps(joins([(0, 1), (7, 2), (8, 3), (9, 4), (5, 6), (10, 11)]))
  expect planned[4].estimated_products > 100_000.0

  var steps = copy planned, replanner = Replanner.new()
  replanner.review(network, edit steps, 0, 100)
  expect steps == planned
}

fn outlines(steps: [Step]) -> List<(Int, Int, Int, List<Int>)> {
  steps.map(step => (step.result, step.left, step.right else -1, copy step.axes)).sorted()
}

fn is_narrow(network: Network, steps: [Step]) -> Bool {
  steps.all(step => step.axes.sum(axis => width_of(network.axes[axis])) <= 64)
}

// Gives each step a random size, if the plan fits. Returns whether the order changed.
fn expect_sound_throughout(network: Network, seed: u64) -> Bool {
  planned = planner.cheapest_order(network).joins
  var steps = network.steps(planned), replanner = Replanner.new(), rng = random.new(seed)
  if not is_narrow(network, steps) { return false }

  for at in 0..steps.size {
    (before, cells) = (copy steps, rng.below(1 << rng.below(56)))
    replanner.review(network, edit steps, at, cells)
    expect steps[..=at] == before[..=at]
    if F64(cells) <= 10.0 * before[at].estimated_cells { expect steps == before }
    expect is_narrow(network, steps)

    // They're the steps of their order, though a table may have been summed before it had to be.
    expect schedule.is_complete(joins_in(steps), network.tables.size)
    expect outlines(steps) == outlines(network.steps(joins_in(steps)))
  }

  joins_in(steps) != planned
}

type TableCount = Int where 1 <= it <= 20

test "whatever size each step has, the steps are those of a whole order that fits" (
  seed: u64,
  table_count: TableCount,
  is_uneven: Bool,
) {
  set_time_limit(120s)
  even = random_network(seed, table_count)
  _ = expect_sound_throughout(if is_uneven { made_uneven(even, seed) } else { even }, seed)
}

test "so they are with too many tables to search, where a new order may be too wide" {
  set_time_limit(120s)
  changed = List.filled_by(300, seed => {
    expect_sound_throughout(random_network(u64(seed), 16), u64(seed))
  })

  expect changed.count(has_changed => has_changed) >= 10
}

// Returns the memory that's recorded for choosing again, if every step is huge.
fn bytes_recorded(network: Network, take steps: List<Step>) -> Int {
  var replanner = Replanner.new()
  for at in 0..steps.size { replanner.review(network, edit steps, at, 1 << 50) }
  replanner.held_bytes + replanner.scratch_bytes
}

// The test fails if it needs more. In a whole contraction, a step's peak could hide that.
test "choosing again holds no more than it records" (seed: u64, table_count: TableCount) {
  set_time_limit(120s)
  network = made_uneven(random_network(seed, table_count), seed)
  steps = network.steps(planner.cheapest_order(network).joins)
  recorded = bytes_recorded(network, steps)
  limits = tasks.Limits { memory: recorded + schedule.bytes_of(steps) + 32_000 }
  expect tasks.isolated(limits, f: () => bytes_recorded(network, steps)) == recorded
}
