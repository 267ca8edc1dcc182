// Reads all of a table's figures, in no order or sorted by their labels.

part of sparsetable

// A figure that isn't zero. Its labels are borrowed from the table.
pub data Entry { labels: List<Str>, value: Int }

// Calls `visit` with the labels and value of each figure that isn't zero, in no particular order.
// It stops at the first call that fails.
pub fn Table.each<E>(self, visit: fn([Str], Int) fails E) fails E {
  var labels = List.filled(@dimensions.size, ""[..])
  snapshot = @cells.snapshot()
  pieces.each_cell(snapshot.scattered_pieces(), (key, value) => {
    for at, dimension in @dimensions { labels[at] = dimension.label_in(key) }
    visit(labels, value)
  })
}

// Returns the figures that aren't zero, sorted by their labels. `each` is faster.
pub fn Table.entries(self) -> List<Entry> {
  rankings = @rankings()
  sorted = @sorted_blocks(rankings)
  var starts = [0].list()
  for block in sorted { starts.push(starts[starts.size - 1] + block.size()) }
  var entries = List.filled(starts[sorted.size], Entry { labels: [], value: 0 })
  parallel.parts(edit entries, starts, (number, edit part) => {
    for at, edit entry in part {
      cell = sorted[number].cell(at)
      labels = rankings.map(ranking => ranking.labels[ranking.field.unpack(cell.key)])
      entry = Entry { labels, value: cell.value }
    }
  })

  entries
}

// Gives each cell a key that sorts as its labels do, and returns the cells in that order.
fn Table.sorted_blocks(self, rankings: [Ranking]) -> List<Block> {
  snapshot = @cells.snapshot()
  key_bits = rankings.sum(ranking => Int(ranking.field.bits))
  sorting.sorted(snapshot.pieces(), @size(), key_bits, (keys, edit ranked) => {
    for ranking in rankings { ranking.add_ranks(keys, edit ranked) }
  })
}

// A dimension's labels that are in use, in order. `ranks` has the position of each there, packed
// into `field`, for each coordinate in `source`.
type Ranking { labels: List<Str>, source: Field, field: Field, ranks: List<u64> }

fn Table.rankings(self) -> List<Ranking> {
  counts = @cells_per_label()

  // The first dimension takes the top bits.
  in_use = counts.map(cells => Size(cells.count(count => count > 0)))
  fields =
    packing.tight_fields(in_use.reversed()) else panic("the table's own fields are no smaller")
  List.filled_by(counts.size, at => {
    @dimensions[at].ranking(counts[at], fields[counts.size - 1 - at])
  })
}

fn Dimension.ranking(self, cells_per_label: [Int], field: Field) -> Ranking {
  from self

  var order = List.filled_by(cells_per_label.size, at => at)
  order.retain(at => cells_per_label[at] > 0)
  order.sort_by(at => @labels.texts[at][..])
  var ranks = List.filled(cells_per_label.size, u64(0))
  for rank, coordinate in order { ranks[coordinate] = field.pack(rank) }
  Ranking { labels: order.map(at => @labels.texts[at][..]), source: @field, field, ranks }
}

fn Ranking.add_ranks(self, keys: [u64], edit ranked: [u64]) {
  require ranked.size == keys.size

  for at, key in keys { ranked[at] |= @ranks[@source.unpack(key)] }
}
