// Reads a map's cells as the rows of a join. Labels are translated on the way, so a table never has
// to be copied into another layout first.

import ./cell_map { CellMap }
import ./packing { Field }

// Stands in a translation for a label whose cells are left out.
pub const unmatched = -1

// A batch is small enough to stay in the fastest cache, and large enough for its misses to overlap.
pub const batch_size = 256

// Says where one dimension's coordinate is read from, and which keys it goes into.
pub data Column {
  source: Field,
  // The new coordinate for each stored one, or none if they're the same.
  translation: [Int]? = none,
  join: Field? = none,
  output: Field? = none,
}

pub data Row { join_key: u64, output_key: u64, value: Int }

// Calls `visit` with batches of rows, one row for each cell whose labels are all matched.
pub fn each_batch(cells: CellMap, columns: [Column], visit: fn([Row])) {
  var keys = [u64(0); batch_size]
  var rows = [Row { join_key: 0, output_key: 0, value: 0 }; batch_size]
  for words in cells.words.chunks(batch_size) {
    // A branch on whether a slot is vacant would be mispredicted half the time.
    var count = 0
    for at in 0..words.size by cells.encoding.step() {
      cell = cells.encoding.read(words, at)
      keys[count] = cell.key
      rows[count] = Row { join_key: 0, output_key: 0, value: cell.value }
      count += Int(cell.value != 0)
    }

    for column in columns { count = column.fill(edit keys[..count], edit rows[..count]) }
    visit(rows[..count])
  }
}

// Adds this column to each row's keys. Moves the rows that are matched to the front, along with
// their stored keys, and returns how many there are.
fn Column.fill(self, edit keys: [u64], edit rows: [Row]) -> Int {
  require keys.size == rows.size

  var count = 0
  for at in 0..keys.size {
    stored = @source.unpack(keys[at])
    coordinate = if @translation is some(translation) { translation[stored] } else { stored }
    if coordinate == unmatched { continue }

    var row = rows[at]
    if @join is some(field) { row.join_key |= field.pack(coordinate) }
    if @output is some(field) { row.output_key |= field.pack(coordinate) }
    keys[count] = keys[at]
    rows[count] = row
    count += 1
  }

  count
}
