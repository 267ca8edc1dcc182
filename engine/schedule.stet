// Works out the steps of a contraction from its order of joins, and estimates their sizes. The
// estimates suppose that cells are spread evenly and independently over the labels.
//
// An axis is a dimension's number in the whole contraction. An operand is a table or a join's
// result: the tables are numbered from 0, and each result takes the next number.

pub data Join { left: Int, right: Int }

// `uses` counts the tables that have the axis, plus one if the answer keeps it.
pub data Axis { label_count: Size, uses: Int }

// An axis of an operand. `uses` counts the tables inside the operand that have it.
pub data Held { axis: Int, uses: Int }

// `cells` is an estimate.
pub data Shape { held: List<Held>, cells: F64 }

pub data Network { axes: List<Axis>, tables: List<Shape> }

// A step with no `right` sums a table on its own, and its result stands in for that table.
pub data Step { left: Int, right: Int?, result: Int, shape: Shape }

pub fn Shape.axes(self) -> List<Int> { @held.map(held => held.axis) }

pub fn Shape.meets(self, other: Shape) -> Bool { @held.any(held => other.uses_of(held.axis) > 0) }

fn Shape.uses_of(self, axis: Int) -> Int {
  @held.first_where(held => held.axis == axis)?.uses else 0
}

// Whether the order joins everything into one result, using each operand once and after it's made.
pub fn is_complete(order: [Join], table_count: Int) -> Bool {
  if order.size != table_count - 1 { return false }
  var used = Set<Int>()
  for at, join in order {
    for operand in [join.left, join.right] {
      if not 0 <= operand < table_count + at or not used.add(operand) { return false }
    }
  }

  true
}

// An axis is summed away as soon as nothing else needs it. For one that only a single table has,
// that's just before the table's join, which then has fewer rows to multiply.
pub fn Network.steps(self, order: [Join]) -> List<Step> {
  require is_complete(order, @tables.size)

  var shapes = @tables.map(shape => @summed(shape)), steps = List<Step>()
  if order.is_empty() {
    return [Step { left: 0, right: none, result: 0, shape: shapes[0] }]
  }

  for join in order {
    for operand in [join.left, join.right] {
      if operand < @tables.size and shapes[operand].held.size < @tables[operand].held.size {
        steps.push(Step { left: operand, right: none, result: operand, shape: shapes[operand] })
      }
    }

    shape = @joined(shapes[join.left], shapes[join.right])
    steps.push(Step { left: join.left, right: join.right, result: shapes.size, shape })
    shapes.push(shape)
  }

  steps
}

// Returns a shape without the axes that nothing outside it needs.
pub fn Network.summed(self, shape: Shape) -> Shape {
  held = shape.held.filter(each => @is_needed(each))
  if held.size == shape.held.size { return shape }

  // A cell of the result is empty only if all the cells that are summed into it are.
  kept = @space(shape, each => @is_needed(each))
  merged = @space(shape, each => not @is_needed(each))
  density = min(shape.cells / (kept * merged), 1.0)
  Shape { held, cells: kept * -(merged * (-density).log1p()).expm1() }
}

pub fn Network.joined(self, left: Shape, right: Shape) -> Shape {
  var held = left.held.map(each => Held { ..each, uses: each.uses + right.uses_of(each.axis) })
  for each in right.held {
    if left.uses_of(each.axis) == 0 { held.push(each) }
  }

  @summed(Shape { held, cells: @products(left, right) })
}

// Estimates how many pairs of cells match.
pub fn Network.products(self, left: Shape, right: Shape) -> F64 {
  left.cells * right.cells / @space(left, each => right.uses_of(each.axis) > 0)
}

fn Network.is_needed(self, held: Held) -> Bool { held.uses < @axes[held.axis].uses }

// Returns the number of combinations of the chosen axes' labels. An axis with no labels counts as
// one, so that this can be divided by. Its tables are estimated to be empty anyway.
fn Network.space(self, shape: Shape, is_chosen: fn(Held) -> Bool) -> F64 {
  var space = 1.0
  for held in shape.held {
    if is_chosen(held) { space *= F64(max(@axes[held.axis].label_count, 1)) }
  }

  space
}

pub fn Network.label_counts(self, axes: [Int]) -> List<Size> {
  axes.map(axis => @axes[axis].label_count)
}
