// Adds one table into another, in place.

part of sparsetable

// Multiplies each of the other table's figures by `factor`, and adds it to the cell with the same
// labels. The two have to have the same dimensions, in any order. A product may be any size, so
// only a cell's new figure can overflow.
//
// On average, the time goes with the other table's figures and labels, and not with this one's.
pub fn Table.add_table(edit self, other: Table, factor: Int) fails Problem {
  spec are_alike = (old self).has_dimensions_of(other) and other.has_dimensions_of(old self)

  claim if fails { identical(self, old self) }
  claim (fails :unknown_dimension(_)) == not are_alike
  claim if factor == 0 { succeeds == are_alike and identical(self, old self) }

  other.check_has(@dimension_names())
  @check_has(other.dimension_names())
  if factor == 0 or other.size() == 0 { return }

  sources = @sources_in(other)
  wider = @wider_fields(sources.map(source => source.label_count))
  snapshot = other.cells.snapshot()
  @check_sums(sources, snapshot.pieces(), factor)

  // Nothing has changed yet, and from here on nothing can be refused.
  if wider is some(fields) { @repack(fields) }
  for at, edit dimension in @dimensions {
    for label in sources[at].new_labels { dimension.push_label(label) }
  }

  // The two tables may have the same keys, which would pile up if they came in their slots' order.
  pieces.each_cell(snapshot.scattered_pieces(), (other_key, value) => {
    key = @key_from(sources, other_key) else panic("every label was just added")
    @cells.add_i128(key, i128(value) * factor, (keys, growths) => {
      count_cells(edit @dimensions, keys, growths)
    })
  })
}

spec fn Table.has_dimensions_of(self, other: Table) -> Bool {
  every wanted in other.dimensions { @dimensions.any(own => own.name == wanted.name) }
}

// Where one of the changed table's dimensions gets its labels from.
type Source {
  // The other table's dimension of the same name.
  dimension: read Dimension,
  // The changed table's coordinate for each of those labels that has a figure. A new label has the
  // one that it will be given.
  coordinates: List<Int>,
  new_labels: List<Str>,
  // How many labels the changed table will then have.
  label_count: Size,
}

// Stands in `coordinates` for a label that has no figure, and so is never looked up.
const no_figure = -1

// Returns a source for each of this table's dimensions. A Matching would read all of its labels.
fn Table.sources_in(self, other: Table) -> List<Source> {
  from other

  counts = other.cells_per_label()
  @dimensions.map(own => {
    at = other.find_dimension(own.name) else panic("they have the same dimensions")
    Source.new(other.dimensions[at], counts[at], own.labels)
  })
}

fn Source.new(dimension: Dimension, cells_per_label: [Int], known: Labels) -> Source {
  from dimension

  var coordinates = List.filled(cells_per_label.size, no_figure), new_labels = List<Str>()
  for at, found in known.find_all(dimension.labels.texts) {
    if cells_per_label[at] == 0 { continue }
    coordinates[at] = found else (known.count() + new_labels.size)
    if found is none { new_labels.push(dimension.labels.texts[at]) }
  }

  label_count = known.count() + new_labels.size
  Source { dimension, coordinates, new_labels, label_count }
}

// Returns this table's key for one of the other's cells, or none if any of its labels is new.
inline fn Table.key_from(self, sources: [Source], other_key: u64) -> u64? {
  var key: u64 = 0
  for at, dimension in @dimensions {
    coordinate = sources[at].coordinates[sources[at].dimension.field.unpack(other_key)]
    if coordinate >= dimension.labels.count() { return none }
    key |= dimension.field.pack(coordinate)
  }

  key
}

// Refuses the other table's cells if any new figure wouldn't fit. No two of them meet the same
// figure, so each can be checked on its own.
fn Table.check_sums(self, sources: [Source], cells: [Piece], factor: Int) fails Problem {
  var overflowing = Writer.new()
  pieces.each_cell(cells, (other_key, value) => {
    product = i128(value) * factor
    fits = if @key_from(sources, other_key) is some(key) {
      @cells.can_add_i128(key, product)
    } else {
      Int.of(product) is not none
    }

    if not fits { overflowing.add(other_key, 1) }
  })

  (faults, _) = overflowing.finish()
  if faults.is_empty() { return }
  dimensions = sources.map(source => copy source.dimension)
  fail :overflow(
    first_by_labels(dimensions, blocks.pieces_of(faults)) else panic("there's a fault")
  )
}
