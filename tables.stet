// A table, and the calls that load it and read one figure.

part of sparsetable

// A label's coordinate is its number in `labels`. `cell_counts` has the number of cells with each
// label, so that a contraction can be planned without reading them. It leaves out what's queued.
type Dimension { name: Text, labels: Labels, field: Field, cell_counts: List<Int> = [] }

// The room that a Dimension takes in a list.
const dimension_bytes = 120

// Integers that are addressed by one label in each dimension. Only those that aren't zero are
// stored.
pub type Table { dimensions: List<Dimension>, cells: Store }

// Returns an empty table. With no dimensions, it holds a single figure.
pub fn Table.new(dimensions: [Str]) -> Table fails Problem {
  check_distinct(dimensions)
  Table {
    dimensions: dimensions.map(name => {
      Dimension { name, labels: Labels.new(), field: Field { shift: 0, bits: 0 } }
    }),
    cells: Store.of(CellMap.new(0)),
  }
}

// Returns the names of the dimensions, in the order that a cell's labels are given in.
pub fn Table.dimension_names(self) -> List<Str> { @dimensions.map(dimension => dimension.name[..]) }

// Returns the number of figures that aren't zero.
pub fn Table.size(self) -> Size { @cells.size() }

// Returns the memory that the table's hash slots take, whether they're in use or vacant.
pub fn Table.bytes(self) -> Int { @cells.bytes() }

// Returns the memory that the table holds for its labels: their texts, and what finds and counts
// them. That includes labels with no figure left. It may be up to about twice the real amount.
pub fn Table.label_bytes(self) -> Int {
  heap.list(@dimensions.size, dimension_bytes) + @dimensions.sum(dimension => {
    heap.block(dimension.name.size)
      + dimension.labels.bytes()
      + heap.grown_list(dimension.cell_counts.size, word_bytes)
  })
}

// Returns a figure, which is zero if the cell is empty or a label has never been seen.
pub fn Table.get(self, labels: [Str]) -> Int fails Problem {
  claim succeeds == (labels.size == @dimensions.size)
  claim if succeeds and @cells.were_fills_right() {
    result == if @key_of(labels) is some(key) { @cells.figure(key) } else { 0 }
  }

  @check_label_count(labels)
  if @key_of(labels) is some(key) { @cells.get(key) } else { 0 }
}

// Adds an amount to a cell. New labels need no introduction.
pub fn Table.add(edit self, labels: [Str], amount: Int) fails Problem {
  claim if fails { identical(self, old self) }
  claim if amount == 0 {
    succeeds == (labels.size == @dimensions.size) and identical(self, old self)
  }

  // If the labels are known, it's refused just when the total doesn't fit, and changes one figure.
  claim if labels.size == (old @dimensions).size
      and amount != 0
      and (old self).key_of(labels) is some(key)
      and @cells.were_fills_right() {
    if is_int((old @cells).figure(key) + amount) {
      succeeds and @cells.is_with_added(old @cells, key, amount)
    } else {
      fails :overflow(_)
    }
  }

  // Nor does it then change any label's coordinate, which would give its figures to another.
  claim if labels.size == (old @dimensions).size
      and amount != 0
      and (old self).key_of(labels) is not none {
    differ_only_in_counts(@dimensions, old @dimensions)
  }

  @check_label_count(labels)
  if amount == 0 { return }
  key = if @key_of(labels) is some(known) {
    if not @cells.can_add(known, amount) { fail :overflow(owned(labels)) }
    known
  } else {
    @register(labels)
  }

  @cells.add(key, amount, (keys, growths) => count_cells(edit @dimensions, keys, growths))
}

// Gives a dimension another name, which decides what it's matched with in other tables.
pub fn Table.rename(edit self, name: Str, new_name: Str) fails Problem {
  spec before = old @dimensions

  claim if fails { identical(self, old self) }
  claim succeeds
    == (before.any(each => each.name == name)
      and (new_name == name or not before.any(each => each.name == new_name)))

  // Every figure and label is kept, and so is each name but the one.
  claim identical(@cells, old @cells) and @dimensions.size == before.size
  claim every at, dimension in @dimensions {
    identical(dimension, Dimension { ..before[at], name: dimension.name })
      and (dimension.name == before[at].name
        or (before[at].name == name and dimension.name == new_name))
  }

  claim if succeeds { @dimensions.any(each => each.name == new_name) }

  at = @find_dimension(name) else fail :unknown_dimension(name)
  if new_name != name and @find_dimension(new_name) is not none {
    fail :repeated_dimension(new_name)
  }

  @dimensions[at].name = new_name
}

fn Table.find_dimension(self, name: Str) -> Int? {
  @dimensions.find_where(dimension => dimension.name == name)
}

// Refuses the first name that isn't one of the table's dimensions.
fn Table.check_has(self, names: [Str]) fails Problem {
  for name in names {
    if @find_dimension(name) is none { fail :unknown_dimension(name) }
  }
}

inline fn Table.check_label_count(self, labels: [Str]) fails Problem {
  if labels.size != @dimensions.size {
    fail :wrong_label_count(LabelCount { expected: @dimensions.size, given: labels.size })
  }
}

// Returns none if any of the labels is new.
inline fn Table.key_of(self, labels: [Str]) -> u64? {
  require labels.size == @dimensions.size

  var key: u64 = 0
  for at, dimension in @dimensions {
    number = dimension.labels.find_short(labels[at]) else return @key_of_slowly(labels)
    key |= dimension.field.pack(number)
  }

  key
}

// `key_of` goes on here once a label is long or new, so that its own loop stays small and fast.
fn Table.key_of_slowly(self, labels: [Str]) -> u64? {
  var key: u64 = 0
  for at, dimension in @dimensions {
    key |= dimension.field.pack(try dimension.labels.find(labels[at]))
  }

  key
}

fn Dimension.label_in(self, key: u64) -> Str { @labels.texts[@field.unpack(key)] }

spec fn differ_only_in_counts(dimensions: [Dimension], before: [Dimension]) -> Bool {
  dimensions.size == before.size and every at, dimension in dimensions {
    identical(dimension, Dimension { ..before[at], cell_counts: dimension.cell_counts })
  }
}

inline fn count_cells(edit dimensions: [Dimension], keys: [u64], growths: [Int]) {
  require growths.size == keys.size

  claim differ_only_in_counts(dimensions, old dimensions)

  for edit dimension in dimensions {
    field = dimension.field
    edit counts = dimension.cell_counts[..]
    for at, key in keys { counts[field.unpack(key)] += growths[at] }
  }
}

fn Table.cells_per_label(self) -> List<List<Int>> {
  queued = @cells.changes()
  @dimensions.map(dimension => {
    var counts = copy dimension.cell_counts
    for change in queued {
      counts[dimension.field.unpack(change.key)] += change.growth()
    }

    counts
  })
}

// Gives a coordinate to each label that's new, and returns the key of their cell.
fn Table.register(edit self, labels: [Str]) -> u64 fails Problem {
  claim if fails { identical(self, old self) }

  counts = List.filled_by(@dimensions.size, at => {
    known = @dimensions[at].labels
    Size(known.count() + Int(known.find(labels[at]) is none))
  })

  if @wider_fields(counts) is some(fields) { @repack(fields) }
  for at, edit dimension in @dimensions {
    if dimension.labels.find(labels[at]) is none { dimension.push_label(labels[at]) }
  }

  @key_of(labels) else panic("every label was just added")
}

// Returns a layout for this many labels in each dimension, or none if the table's own has room.
fn Table.wider_fields(self, label_counts: [Size]) -> List<Field>? fails Problem {
  var outgrown: Int? = none
  for at, dimension in @dimensions {
    if not dimension.field.can_hold(label_counts[at] - 1) { outgrown = at }
  }

  fields =
    packing.open_fields(label_counts, try outgrown) else fail :too_wide(owned(@dimension_names()))
  fields
}

// The label has to be new, and the field has to have room for it.
fn Dimension.push_label(edit self, label: Str) {
  @labels.push(label)
  @cell_counts.push(0)
}

fn Table.repack(edit self, fields: [Field]) {
  @cells.settle((keys, growths) => count_cells(edit @dimensions, keys, growths))
  snapshot = @cells.snapshot()
  repacked = @moved_to(fields, snapshot.pieces(), (_, coordinate) => coordinate)

  // The old slots are freed before the new ones are made.
  @cells = Store.of(CellMap.new(0))
  @cells = Store.of(CellMap.of([repacked]))
  for at, edit dimension in @dimensions { dimension.field = fields[at] }
}

// Copies some of the table's cells, with their keys laid out in other fields. `renumber` is given a
// dimension's position and a coordinate in it, and returns the new coordinate.
inline fn Table.moved_to(
  self,
  fields: [Field],
  cells: [Piece],
  renumber: fn(Int, Int) -> Int,
) -> Block {
  Block.of(cells, old_key => {
    var key: u64 = 0
    for at, dimension in @dimensions {
      key |= fields[at].pack(renumber(at, dimension.field.unpack(old_key)))
    }

    key
  })
}
