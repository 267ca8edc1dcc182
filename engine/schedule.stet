// Works out the steps of a contraction from its order of joins, and estimates their sizes. The
// estimates allow for how many cells each label has, and suppose that the axes are independent.
//
// An axis is a dimension's number in the whole contraction. An operand is a table or a join's
// result: the tables are numbered from 0, and each result takes the next number.

import ./encoding { word_bytes }
import ./heap
import ./packing
import ./spread { Bands, Spread }

pub data Join { left: Int, right: Int }

// `uses` counts the tables that have the axis, plus one if the answer keeps it.
pub data Axis { label_count: Size, uses: Int, bands: Bands = Bands.even() }

// An axis of an operand. `uses` counts the tables inside the operand that have it.
pub data Held { axis: Int, uses: Int, spread: Spread = Spread.even() }

// The room that a Held takes in a list.
const held_bytes = 56

// `cells` is an estimate.
pub data Shape { held: List<Held>, cells: F64 }

pub data Network { axes: List<Axis>, tables: List<Shape> }

// A step with no `right` sums a table on its own, and its result stands in for that table.
pub data Step {
  left: Int,
  right: Int?,
  result: Int,
  axes: List<Int>,
  estimated_cells: F64,
  // Its multiplications, or for a sum of one table, the cells that it adds up.
  estimated_products: F64,
}

// The room that a Step takes in a list.
const step_bytes = 72

// How far a contraction has got. `results` has the shapes of those that haven't been used yet.
pub data Progress { results: Map<Int, Shape> = Map(), join_count: Int = 0 }

// The room that a result takes in that Map: its number and Shape, and what finds them.
const result_bytes = 64

pub fn Progress.bytes(self) -> Int {
  var bytes = heap.grown_list(@results.size, result_bytes)
  for _, shape in @results { bytes += shape.bytes() }
  bytes
}

fn Step.join(self) -> Join? { @right.map(right => Join { left: @left, right }) }

pub fn joins_in(steps: [Step]) -> List<Join> { steps.filter_map(step => step.join()) }

pub fn bytes_of(steps: [Step]) -> Int {
  heap.grown_list(steps.size, step_bytes) + steps.sum(step => heap.list(step.axes.size, word_bytes))
}

pub fn Shape.axes(self) -> List<Int> { @held.map(held => held.axis) }

// The memory that each copy of it takes.
pub fn Shape.bytes(self) -> Int {
  heap.list(@held.size, held_bytes) + @held.sum(held => held.spread.bytes())
}

pub fn Network.bytes(self) -> Int {
  @axes.sum(axis => axis.bands.bytes())
    + @tables.sum(shape => shape.bytes() + shape.held.sum(held => held.spread.shared_bytes()))
}

pub fn Shape.meets(self, other: Shape) -> Bool { @held.any(held => other.has(held.axis)) }

fn Shape.has(self, axis: Int) -> Bool { @held.any(held => held.axis == axis) }

fn Shape.on(self, axis: Int) -> read Held? { @held.first_where(held => held.axis == axis) }

// Whether the order joins everything into one result, using each operand once and after it's made.
pub fn is_complete(order: [Join], table_count: Int) -> Bool {
  if order.size != table_count - 1 { return false }
  var used = Set<Int>()
  for at, join in order {
    for operand in [join.left, join.right] {
      if not 0 <= operand < table_count + at or not used.add(operand) { return false }
    }
  }

  true
}

pub fn Network.steps(self, order: [Join]) -> List<Step> {
  require is_complete(order, @tables.size)

  if not order.is_empty() { return @steps_after(Progress {}, order) }
  var progress = Progress {}
  [@sum_step(edit progress, 0)]
}

// Returns the steps for the joins that remain.
//
// An axis is summed away as soon as nothing else needs it. For one that only a single table has,
// that's just before the table's join, which then has fewer rows to multiply.
pub fn Network.steps_after(self, take progress: Progress, order: [Join]) -> List<Step> {
  var steps = List<Step>()
  for join in order {
    for operand in [join.left, join.right] {
      if not @shape_of(progress, operand).held.all(each => @is_needed(each)) {
        steps.push(@sum_step(edit progress, operand))
      }
    }

    steps.push(@join_step(edit progress, join))
  }

  steps
}

// Estimates the sum of one table, which then stands in for that table.
fn Network.sum_step(self, edit progress: Progress, table: Int) -> Step {
  shape = @summed(@tables[table])
  step = Step {
    left: table,
    right: none,
    result: table,
    axes: shape.axes(),
    estimated_cells: shape.cells,
    estimated_products: @tables[table].cells,
  }

  progress.results.put(table, shape)
  step
}

// Estimates a join, whose result takes the place of its operands.
fn Network.join_step(self, edit progress: Progress, join: Join) -> Step {
  left = @shape_of(progress, join.left)
  right = @shape_of(progress, join.right)
  shape = @joined(left, right)
  step = Step {
    left: join.left,
    right: join.right,
    result: @tables.size + progress.join_count,
    axes: shape.axes(),
    estimated_cells: shape.cells,
    estimated_products: @products(left, right),
  }

  for operand in [join.left, join.right] { _ = progress.results.swap_remove(operand) }
  progress.join_count += 1
  progress.results.put(step.result, shape)
  step
}

// Moves past a step that was worked out earlier, and returns it with its estimates made again.
pub fn Network.follow(self, edit progress: Progress, step: Step) -> Step {
  if step.join() is some(join) {
    @join_step(edit progress, join)
  } else {
    @sum_step(edit progress, step.left)
  }
}

pub fn Network.is_table(self, operand: Int) -> Bool { operand < @tables.size }

pub fn Network.shape_of(self, progress: Progress, operand: Int) -> read Shape {
  progress.results.get(operand) else @tables[operand]
}

// Returns a shape without the axes that nothing outside it needs.
pub fn Network.summed(self, take shape: Shape) -> Shape {
  if shape.held.all(each => @is_needed(each)) { return shape }

  kept = @space(shape, each => @is_needed(each))
  merged = @space(shape, each => not @is_needed(each))
  density = shape.cells / (kept * merged)

  // A heavy label's cells are denser, so more of them merge. The most uneven axis shows that best.
  var held = List<Held>(), filled = filled_after_merging(density, merged)
  held.reserve_exact(shape.held.count(each => @is_needed(each)))
  for each in shape.held {
    if not @is_needed(each) { continue }
    (spread, mean) = @axes[each.axis].bands.changed(
      each.spread,
      weight => filled_after_merging(weight * density, merged),
    )
    held.push(Held { axis: each.axis, uses: each.uses, spread })
    filled = min(filled, mean)
  }

  Shape { held, cells: kept * filled }
}

// A cell of a sum is empty only if all the cells that are merged into it are.
fn filled_after_merging(density: F64, merged: F64) -> F64 {
  -(merged * (-min(density, 1.0)).log1p()).expm1()
}

pub fn Network.joined(self, left: Shape, right: Shape) -> Shape {
  var held = left.held.map(each => {
    other = right.on(each.axis) else return each.carried()
    spread = @axes[each.axis].bands.matched(each.spread, other.spread)
    Held { axis: each.axis, uses: each.uses + other.uses, spread }
  })

  held.reserve_exact(right.held.count(each => not left.has(each.axis)))
  for each in right.held {
    if not left.has(each.axis) { held.push(each.carried()) }
  }

  @summed(Shape { held, cells: @products(left, right) })
}

fn Held.carried(self) -> Held { Held { axis: @axis, uses: @uses, spread: @spread.carried() } }

// Estimates how many pairs of cells match.
pub fn Network.products(self, left: Shape, right: Shape) -> F64 {
  var products = left.cells * right.cells / @space(left, each => right.has(each.axis))
  for each in left.held {
    other = right.on(each.axis) else continue
    products *= @axes[each.axis].bands.overlap(each.spread, other.spread)
  }

  // With heavy labels on several axes, that can be more than is possible.
  min(products, min(@most_products(left, right), @most_products(right, left)))
}

// A cell meets at most one cell for each combination of the labels that the other side adds.
fn Network.most_products(self, shape: Shape, other: Shape) -> F64 {
  shape.cells * @space(other, each => not shape.has(each.axis))
}

fn Network.is_needed(self, held: Held) -> Bool { held.uses < @axes[held.axis].uses }

// Returns the number of combinations of the chosen axes' labels. An axis with no labels counts as
// one, so that this can be divided by. Its tables are estimated to be empty anyway.
fn Network.space(self, shape: Shape, is_chosen: fn(Held) -> Bool) -> F64 {
  var space = 1.0
  for held in shape.held {
    if is_chosen(held) { space *= F64(max(@axes[held.axis].label_count, 1)) }
  }

  space
}

// Whether a result with these axes fits in a key.
pub fn Network.fits(self, axes: [Int]) -> Bool {
  packing.fits(axes, axis => @axes[axis].label_count)
}

// Like `fits`, without making a list of the shape's axes.
pub fn Network.fits_shape(self, shape: Shape) -> Bool {
  packing.fits(shape.held, held => @axes[held.axis].label_count)
}
