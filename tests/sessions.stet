// Compares a long run of calls with the plain version. Tables are loaded, canceled, renamed,
// contracted and added into each other, and each answer is then used like any other table. There
// may be forty dimensions, so keys reach all 64 bits, and the plain version says just when they'd
// need more.

import big { Integer }
import random
import sparsetable { Problem, Table, contract }
import ./checks
import ./plain_by_joins { Plain, labels_of, names_of, outcome_of, plain_contract }
import ./helpers { borrowed }

// What a session has come across.
pub type Event =
  | figures
  | overflow
  | too_wide_answer
  | too_wide_add
  | table_added
  | table_overflows
  | table_too_wide

// `known` has each dimension's labels that count toward the 64 bits.
data Model { plain: Plain, known: List<Set<Int>> }

// Cells are taken from the same `points`, or sparse tables would never meet.
type Session {
  seed: u64,
  rng: random.Rng,
  max_cells: Int,
  dimensions: List<Int>,
  points: List<List<Int>>,
  tables: List<Table> = [],
  models: List<Model> = [],
  events: Set<Event> = Set(),
}

pub fn run(seed: u64, max_cells: Int) -> Set<Event> {
  var rng = random.new(seed)
  dimensions = List.filled_by([3, 9, 30, 40][rng.below(4)], n => n)
  sizes = dimensions.map(_ => [1, 2, 3, 16, 17, 256, 5000][rng.below(7)])
  points = List.filled_by(
    1 + max_cells / [1, 1, 20][rng.below(3)],
    _ => sizes.map(size => rng.below(size)),
  )
  var session = Session { seed, rng, max_cells, dimensions, points }
  for _ in 0..10 {
    if session.tables.size < 2 or session.rng.chance(0.1) {
      session.start_table(session.some_of(dimensions))
    }

    number = session.rng.below(session.tables.size)
    match session.rng.below(5) {
      0 | 1 => session.load(number)
      2 => session.rename(number)
      else => session.contract_some()
    }

    if session.rng.chance(0.3) { session.add_table(session.rng.below(session.tables.size)) }
  }

  session.events
}

fn Session.check(self, holds: Bool, what: Str) { checks.check(holds, what, @seed) }

fn Session.check_table(self, number: Int) {
  (table, plain) = (@tables[number], @models[number].plain)
  @check(outcome_of(table, @seed) == plain.outcome(), "a table's figures")
  @check(table.dimension_names() == borrowed(names_of(plain.dimensions)), "a table's names")

  // Slots are given back once seven eighths are vacant, and 32 cancellations may be queued.
  @check(table.bytes() <= 8 * 16 * (plain.cells.size + 32), "a table's slots")
}

fn Session.some_of(edit self, choices: [Int]) -> List<Int> {
  @rng.sample(choices, Size(@rng.between(0, choices.size)))
}

fn Session.start_table(edit self, take dimensions: List<Int>) {
  @tables.push(Table.new(borrowed(names_of(dimensions))))
  @models.push(Model {
    plain: Plain { dimensions, cells: Map() },
    known: dimensions.map(_ => Set<Int>()),
  })

  @load(@tables.size - 1)
}

fn Session.load(edit self, number: Int) {
  limit = 1 << [0, 0, 10, 31, 61][@rng.below(5)]
  cancel_rate = if @models[number].plain.cells.is_empty() { 0.1 } else { [0.1, 0.9][@rng.below(2)] }

  // A table with many dimensions soon fills its 64 bits, so it only meets those that start alike.
  is_in_order = @rng.chance(0.7)
  for n in 0..1 + @max_cells / [1, 1, 20][@rng.below(3)] {
    plain = @models[number].plain
    (cell, amount) = if plain.cells.size > 0 and @rng.chance(cancel_rate) {
      at = @rng.below(plain.cells.size)
      (
        copy plain.cells.key_at(at),
        0 -% (plain.cells.value_at(at).to_int() else panic("it was stored")),
      )
    } else {
      point = @points[if is_in_order { n % @points.size } else { @rng.below(@points.size) }]
      (plain.dimensions.map(dimension => point[dimension]), @rng.between(-limit, limit))
    }

    @add(number, cell, amount)
  }

  @check_table(number)
}

fn Session.add(edit self, number: Int, cell: List<Int>, amount: Int) {
  labels = labels_of(cell)
  var refusal: Problem? = none
  @tables[number].add(borrowed(labels), amount) catch problem { refusal = problem }
  expected = @models[number].add(cell, amount)
  @check(refusal == expected, "whether an amount is refused")
  if refusal is some(:too_wide(_)) { _ = @events.add(:too_wide_add) }
}

fn is_too_wide(label_counts: [Int]) -> Bool {
  label_counts.sum(count => max(count - 1, 0).bit_width()) > 64
}

fn Model.add(edit self, cell: List<Int>, amount: Int) -> Problem? {
  if amount == 0 { return none }
  counts = List.filled_by(cell.size, at => @known[at].size + Int(not @known[at].has(cell[at])))
  if is_too_wide(counts) { return :too_wide(names_of(@plain.dimensions)) }

  before = @plain.cells.get(cell)?.to_int() else 0
  total = before.checked_add(amount) else return :overflow(labels_of(cell))
  for at, label in cell { _ = @known[at].add(label) }
  @plain.cells[cell] = Integer.from_int(total)
  if total == 0 { _ = @plain.cells.swap_remove(cell) }
  none
}

// The other table is one that has the same dimensions, which may be this one, or else a new one.
fn Session.add_table(edit self, number: Int) {
  var dimensions = @models[number].plain.dimensions
  if @rng.chance(0.5) {
    @rng.shuffle(edit dimensions)
    @start_table(dimensions)
  }

  alike = List
    .filled_by(@models.size, n => n)
    .filter(n => @models[n].plain.dimensions.sorted() == dimensions.sorted())
  other = alike[if @rng.chance(0.7) { alike.size - 1 } else { @rng.below(alike.size) }]
  factor = [0, 1, 1, -1, -1, 2, -3, 1 << 33, Int.max_value(), Int.min_value()][@rng.below(10)]

  label_bytes = @tables[number].label_bytes()
  var refusal: Problem? = none
  @tables[number].add_table(@tables[other], factor) catch problem { refusal = problem }
  expected = @models[number].add_table(@models[other].plain, factor)
  @check(refusal == expected, "whether a table is refused")
  @check(refusal is none or @tables[number].label_bytes() == label_bytes, "a refusal's labels")
  @check_table(number)
  _ = @events.add(match refusal {
    none => :table_added
    some(:too_wide(_)) => :table_too_wide
    some(_) => :table_overflows
  })
}

fn Model.add_table(edit self, other: Plain, factor: Int) -> Problem? {
  if factor == 0 { return none }
  var after = copy self
  for other_cell, value in other.cells {
    cell = other.select(other_cell, @plain.dimensions)
    for at, label in cell { _ = after.known[at].add(label) }
    edit figure = after.plain.cells.get_or_insert(cell, Integer.from_int(0))
    figure = figure.add(value.mul_int(factor))
  }

  after.plain.cells.retain((_, figure) => not figure.is_zero())
  if is_too_wide(after.known.map(labels => Int(labels.size))) {
    return :too_wide(names_of(@plain.dimensions))
  }

  if after.plain.outcome() is :overflow(labels) { return :overflow(labels) }
  self = after
  none
}

fn Session.rename(edit self, number: Int) {
  edit own = @models[number].plain.dimensions
  new = @rng.choice(@dimensions.filter(each => not own.has(each))) else return
  if own.is_empty() { return }
  at = @rng.below(own.size)
  names = names_of([replace(edit own[at], new), new])
  @tables[number].rename(names[0], names[1])
  @check_table(number)
}

// Returns the labels that have a figure in every table with this dimension.
fn matched_labels(tables: [Plain], dimension: Int) -> Set<Int> {
  in_use = tables.filter_map(table => {
    at = try table.dimensions.find(dimension)
    Set.of(table.cells.map((cell, _) => cell[at]))
  })

  in_use[0].filter(label => in_use.all(labels => labels.has(label)))
}

fn Session.contract_some(edit self) {
  chosen = List.filled_by([1, 2, 2, 3, 4, 12][@rng.below(6)], _ => @rng.below(@tables.size))
  factors = chosen.map(number => copy @models[number].plain)
  all = Set.of(factors.flat_map(table => table.dimensions)).keys()
  keep = if @rng.chance(0.5) { all } else { @some_of(all) }
  plain = plain_contract(factors, keep, 4 * @max_cells + 100) else return
  known = keep.map(dimension => matched_labels(factors, dimension))
  is_wide = is_too_wide(known.map(labels => Int(labels.size)))
  answer = contract(chosen.map(number => @tables[number]), borrowed(names_of(keep))) catch problem {
    match problem {
      :overflow(labels) => {
        @check(not is_wide and plain.outcome() == :overflow(labels), "an overflow")
        _ = @events.add(:overflow)
      }
      // With more than two tables, it may be a step on the way that's too wide.
      :too_wide(names) => {
        @check(if is_wide { names == names_of(keep) } else { chosen.size > 2 }, "a refusal")
        if is_wide { _ = @events.add(:too_wide_answer) }
      }
      else => fail problem
    }

    return
  }

  @check(not is_wide, "an answer that's too wide")
  if answer.table.size() > 1 { _ = @events.add(:figures) }
  @tables.push(take answer.table)
  @models.push(Model { plain, known })
  @check_table(@tables.size - 1)
}
