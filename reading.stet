// Reads all of a table's figures, in no order or sorted by their labels.

part of sparsetable

// A figure that isn't zero. Its labels are borrowed from the table.
pub data Entry { labels: List<Str>, value: Int }

// Calls `visit` with the labels and value of each figure that isn't zero, in no particular order.
// It stops at the first call that fails.
pub fn Table.each<E>(self, visit: fn([Str], Int) fails E) fails E {
  var labels = List.filled(@dimensions.size, ""[..])
  snapshot = @cells.snapshot()
  pieces.each_cell(snapshot.scattered_pieces(), (key, value) => {
    for at, dimension in @dimensions { labels[at] = dimension.label_in(key) }
    visit(labels, value)
  })
}

// Returns the figures that aren't zero, sorted by their labels. `each` is faster.
pub fn Table.entries(self) -> List<Entry> {
  // Each cell gets a key that sorts as its labels do, and is grouped by that key's top bits.
  rankings = @rankings()
  size = @size()
  key_bits = rankings.sum(ranking => Int(ranking.field.bits))
  group_bits = min(min((size / min_sorted_group).bit_width(), grouping.max_group_bits), key_bits)
  snapshot = @cells.snapshot()
  grouped = grouping.group(
    snapshot.pieces(),
    pieces.Pick {},
    size,
    1 << group_bits,
    (edit keys, edit _values, edit groups) => {
      var ranked = [u64(0); pieces.batch_size]
      for ranking in rankings { ranking.add_ranks(keys, edit ranked[..keys.size]) }
      keys.copy_from(ranked[..keys.size])
      grouping.by_top_bits(keys, key_bits, group_bits, edit groups)
      keys.size
    },
  )

  var bounds = [0].list()
  for count in grouped.sizes { bounds.push(bounds[bounds.size - 1] + count) }
  var entries = parallel.filled_by(size, _ => Entry { labels: [], value: 0 })
  parallel.parts(edit entries, bounds, (number, edit part) => {
    for at, cell in sorted_cells(grouped.pieces(number), part.size) {
      labels = rankings.map(ranking => ranking.labels[ranking.field.unpack(cell.key)])
      part[at] = Entry { labels, value: cell.value }
    }
  })

  entries
}

const min_sorted_group = 4096

// A dimension's labels that are in use, in order. `ranks` has the position of each there, packed
// into `field`, for each coordinate in `source`.
type Ranking { labels: List<Str>, source: Field, field: Field, ranks: List<u64> }

fn Table.rankings(self) -> List<Ranking> {
  counts = @cells_per_label()

  // The first dimension takes the top bits.
  in_use = counts.map(cells => Size(cells.count(count => count > 0)))
  fields =
    packing.tight_fields(in_use.reversed()) else panic("the table's own fields are no smaller")
  List.filled_by(counts.size, at => {
    @dimensions[at].ranking(counts[at], fields[counts.size - 1 - at])
  })
}

fn Dimension.ranking(self, cells_per_label: [Int], field: Field) -> Ranking {
  from self

  var order = List.filled_by(cells_per_label.size, at => at)
  order.retain(at => cells_per_label[at] > 0)
  order.sort_by(at => @labels.texts[at][..])
  var ranks = List.filled(cells_per_label.size, u64(0))
  for rank, coordinate in order { ranks[coordinate] = field.pack(rank) }
  Ranking { labels: order.map(at => @labels.texts[at][..]), source: @field, field, ranks }
}

fn Ranking.add_ranks(self, keys: [u64], edit ranked: [u64]) {
  require ranked.size == keys.size

  for at, key in keys { ranked[at] |= @ranks[@source.unpack(key)] }
}

fn sorted_cells(group: [Piece], size: Int) -> List<Cell> {
  var cells = List<Cell>()
  cells.reserve_exact(size)
  pieces.each_cell(group, (key, value) => cells.push(Cell { key, value }))

  // Flipping the top bit makes a key sort as an Int the way that it does as a u64.
  cells.sort_by_int(cell => Int.wrap(cell.key) ^ Int.min_value())
  cells
}
