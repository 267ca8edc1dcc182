// Chooses the order of joins that's estimated to be cheapest. A join costs its multiplications plus
// the cells of its result. An order whose results all fit in a key is preferred at any cost.

import ./heap
import ./schedule { Join, Network, Shape }

// The search tries about 3^n / 2 splits, which for this many tables takes some milliseconds.
const max_searched_tables = 10

// The ways to choose an order. Of tables that are alike, one joins the last that are listed first,
// and the other the first. planner.tests holds each to that, since `line_up` goes by it.
table Method | starts_from_last: Bool {
  subsets    | true
  greedy     | false
}

fn method_for(table_count: Int) -> Method {
  if table_count <= max_searched_tables { :subsets } else { :greedy }
}

// `search_bytes` is the memory that the search took for its sets of tables.
pub data Order { joins: List<Join>, search_bytes: Int = 0 }

pub fn cheapest_order(network: Network) -> Order {
  order_of(network, network.tables.map(shape => network.summed(shape)))
}

// Joins these shapes, which are already summed, and numbers them as if they were all the tables.
pub fn order_of(network: Network, tables: [Shape]) -> Order {
  require tables.size >= 1

  match method_for(tables.size) {
    :subsets => search_subsets(network, tables)
    :greedy => Order { joins: join_greedily(network, tables) }
  }
}

// Lists the numbers of operands so that, of those that are alike, `order_of` starts with the
// latest. A result is then used up before more are made and held.
pub fn line_up(take operands: List<Int>) -> List<Int> {
  operands.sort_by_int(number => number)
  if not method_for(operands.size).starts_from_last { operands.reverse() }
  operands
}

// Weighing one join takes about as long as this many of a step's multiplications, and one of those
// as long as comparing two tables' counts for this many labels.
const products_per_candidate = 20
const labels_per_product = 4

// Returns about how many multiplications a step could make in the time that `order_of` takes.
pub fn choosing_work(network: Network, tables: [read Shape]) -> Int {
  count = tables.size
  candidates = match method_for(count) {
    :subsets => 3.pow(count) / 2
    :greedy => count * count / 2
  }

  // Each table is compared with every earlier one that has the axis.
  var holders = List.filled(network.axes.size, 0), labels = 0
  for shape in tables {
    for held in shape.held {
      labels += holders[held.axis] * held.spread.size()
      holders[held.axis] += 1
    }
  }

  candidates * products_per_candidate + labels / labels_per_product
}

// The cheapest way that's known to join a set of tables. Sets are bit masks, and `left` is the set
// on one side of the last join.
type Subplan { shape: Shape, cost: F64, left: Int }

// The room that a Subplan takes in a list.
const subplan_bytes = 48

fn search_subsets(network: Network, tables: [Shape]) -> Order {
  var best = [Subplan { shape: Shape { held: [], cells: 1.0 }, cost: 0.0, left: 0 }].list()
  best.reserve_exact((1 << tables.size) - 1)
  for set in 1..1 << tables.size {
    best.push(
      if set.is_power_of_two() {
        Subplan { shape: tables[set.trailing_zeros()], cost: 0.0, left: 0 }
      } else {
        cheapest_split(network, best, set)
      }
    )
  }

  var joins = List<Join>()
  _ = add_joins(best, best.size - 1, tables.size, edit joins)
  search_bytes = heap.list(best.size, subplan_bytes) + best.sum(subplan => subplan.shape.bytes())
  Order { joins, search_bytes }
}

fn cheapest_split(network: Network, best: [Subplan], set: Int) -> Subplan {
  // The set's first table always goes on the left, so that each split is tried only once.
  others = set & (set - 1)
  var cheapest = split(network, best, set - others, others), right = (others - 1) & others
  while right != 0 {
    // Working out a result's shape takes longest, so that's skipped if the split has already lost.
    if cost_without_result(network, best[set - right], best[right]) < cheapest.cost {
      candidate = split(network, best, set - right, right)
      if candidate.cost < cheapest.cost { cheapest = candidate }
    }

    right = (right - 1) & others
  }

  cheapest
}

fn split(network: Network, best: [Subplan], left: Int, right: Int) -> Subplan {
  shape = network.joined(best[left].shape, best[right].shape)
  so_far = cost_without_result(network, best[left], best[right])
  cost = if so_far.is_finite() and network.fits_shape(shape) {
    so_far + shape.cells
  } else {
    F64.infinity()
  }

  Subplan { shape, cost, left }
}

fn cost_without_result(network: Network, left: Subplan, right: Subplan) -> F64 {
  left.cost + right.cost + network.products(left.shape, right.shape)
}

// Adds the joins that make a set, and returns the number of the operand that holds it.
fn add_joins(best: [Subplan], set: Int, table_count: Int, edit order: List<Join>) -> Int {
  if set.is_power_of_two() { return set.trailing_zeros() }

  // allow(may-not-terminate): each side of a split has fewer of the ten or so tables than its set
  left = add_joins(best, best[set].left, table_count, edit order)
  right = add_joins(best, set - best[set].left, table_count, edit order)
  order.push(Join { left, right })
  table_count + order.size - 1
}

// How good a join is. Ranks are compared field by field, and the lowest is the best.
type Rank {
  is_too_wide: Bool,
  // Joining two small operands with no axis in common looks cheap, but makes later joins wider.
  are_unrelated: Bool,
  cost: F64,
}

Rank is Ordered

// A join that could come next.
type Candidate { join: Join, rank: Rank }

// Always makes the cheapest join that's available. Only each operand's best join with an earlier
// one is kept. If that partner gets used up, the next best can't be cheaper, so it isn't looked for
// until the old candidate comes to the top.
fn join_greedily(network: Network, tables: [Shape]) -> List<Join> {
  var shapes = tables.map(shape => some(shape)), candidates = Heap<Candidate>()
  var order = List<Join>()
  for number in 0..shapes.size { offer(network, shapes, number, edit candidates) }
  while order.size < tables.size - 1 {
    next = candidates.pop(is_better) else panic("all operands but the first have a candidate")
    right = shapes[next.join.right] else continue
    left = shapes[next.join.left] else {
      offer(network, shapes, next.join.right, edit candidates)
      continue
    }

    shapes.push(network.joined(left, right))
    shapes[next.join.left] = none
    shapes[next.join.right] = none
    order.push(next.join)
    offer(network, shapes, shapes.size - 1, edit candidates)
  }

  order
}

// Adds a candidate for an operand's best join with an earlier one, if any is left.
fn offer(network: Network, shapes: [Shape?], right: Int, edit candidates: Heap<Candidate>) {
  shape = shapes[right] else panic("it hasn't been used")
  var best: Candidate? = none

  // A tie goes to the nearest, or else like tables would all want the same partner.
  for left in reverse 0..right {
    other = shapes[left] else continue
    are_unrelated = not other.meets(shape)
    products = network.products(other, shape)

    // Working out a result's shape takes longest, so that's skipped if the join has already lost.
    at_best = Rank { is_too_wide: false, are_unrelated, cost: products }
    if best is some(known) and known.rank <= at_best { continue }

    joined = network.joined(other, shape)
    is_too_wide = not network.fits_shape(joined)
    rank = Rank { is_too_wide, are_unrelated, cost: products + joined.cells }
    if best is not some(known) or rank < known.rank {
      best = Candidate { join: Join { left, right }, rank }
    }
  }

  if best is some(candidate) { candidates.push(candidate, is_better) }
}

fn is_better(a: Candidate, b: Candidate) -> Bool { a.rank < b.rank }
