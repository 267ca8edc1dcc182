// Makes a new table from the cells that a call has worked out.

part of sparsetable

// A new table, the most bytes that were held for cells while it was made, and those that it took
// for labels besides its own.
data Built { table: Table, peak_bytes: Int, label_scratch_bytes: Int }

fn Built.of(take dimensions: List<Dimension>, take cells: List<Block>) -> Built {
  label_scratch_bytes = count_all(edit dimensions, blocks.pieces_of(cells))
  map = CellMap.of(cells)
  peak_bytes = map.peak_bytes
  Built { table: Table { dimensions, cells: Store.of(map) }, peak_bytes, label_scratch_bytes }
}

// Sets each label's count of cells, and returns the memory that its lanes took.
fn count_all(edit dimensions: [Dimension], cells: [Piece]) -> Int {
  // Each lane has counts of its own, which only pays if there are far more cells than labels.
  words = pieces.word_count(cells)
  label_count = dimensions.sum(dimension => Int(dimension.labels.count()))
  lanes = min(pieces.lanes_for(words), words / (8 * label_count + 1) + 1)
  counted = parallel.map(pieces.share_out(cells, lanes), lane => {
    var counts = dimensions.map(dimension => List.filled(dimension.labels.count(), 0))
    pieces.each_batch(lane, (edit keys, edit _) => {
      for at, dimension in dimensions { count_keys(edit counts[at], dimension.field, keys) }
    })

    counts
  })

  for at, edit dimension in dimensions {
    dimension.cell_counts =
      List.filled_by(dimension.labels.count(), label => counted.sum(lane => lane[at][label]))
  }

  bytes_of_lists(counted)
}

fn count_keys(edit counts: [Int], field: Field, keys: [u64]) {
  for key in keys { counts[field.unpack(key)] += 1 }
}

// Makes a table of some of this one's cells, with only the labels that they have.
fn Table.with_only(self, take cells: List<Block>) -> Built {
  in_use = @dimensions.map(dimension => dimension.in_use(blocks.pieces_of(cells)))
  fields = packing.tight_fields(in_use.map(each => each.texts.size))
    else panic("the table's own fields are no smaller")
  repacked = parallel.map(blocks.pieces_of(cells), piece => {
    @moved_to(fields, [piece], (at, coordinate) => in_use[at].numbers[coordinate])
  })

  repacking_bytes = blocks.bytes_of(cells) + blocks.bytes_of(repacked)
  _ = take cells
  dimensions = List.filled_by(@dimensions.size, at => {
    Dimension { name: @dimensions[at].name, labels: Labels.of(in_use[at].texts), field: fields[at] }
  })

  var built = Built.of(dimensions, repacked)
  built.peak_bytes = max(built.peak_bytes, repacking_bytes)
  built.label_scratch_bytes += in_use.sum(each => each.bytes())
  built
}

// The labels that some cells have in one dimension, and each coordinate's position among them.
type InUse { texts: List<Str>, numbers: List<Int> }

// Stands in `numbers` for a label that none of the cells has.
const not_seen = -1

fn Dimension.in_use(self, cells: [Piece]) -> InUse {
  from self

  var in_use = InUse { texts: [], numbers: List.filled(@labels.count(), not_seen) }
  pieces.each_cell(cells, (key, _) => {
    edit number = in_use.numbers[@field.unpack(key)]
    if number == not_seen {
      number = in_use.texts.size
      in_use.texts.push(@label_in(key))
    }
  })

  in_use
}

fn InUse.bytes(self) -> Int {
  heap.grown_list(@texts.size, pair_bytes) + heap.list(@numbers.size, word_bytes)
}

// Of several cells that are at fault, the first by its labels is reported, so that the order of
// loading or joining makes no difference.
fn first_by_labels(dimensions: [Dimension], cells: [Piece]) -> List<Text>? {
  var first: List<Str>? = none
  pieces.each_cell(cells, (key, _) => {
    labels = dimensions.map(dimension => dimension.label_in(key))
    if first is not some(earlier) or labels < earlier { first = labels }
  })

  first.map(labels => owned(labels))
}
