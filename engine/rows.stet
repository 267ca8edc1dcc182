// Reads a map's cells as the rows of a join. Labels are translated on the way, so a table never has
// to be copied into another layout first.

import ./packing { Field }
import ./pieces { Piece, batch_size }

// Stands in a translation for a label whose cells are left out.
pub const unmatched = -1

// Says where one dimension's coordinate is read from, and which keys it goes into.
pub data Column {
  source: Field,
  // The new coordinate for each stored one, or none if they're the same.
  translation: [Int]? = none,
  join: Field? = none,
  output: Field? = none,
}

pub data Row { join_key: u64, output_key: u64, value: Int }

// Calls `visit` with batches of rows, one row for each cell whose labels are all matched.
pub fn each_batch(cells: [Piece], columns: [Column], visit: fn([Row])) {
  var rows = [Row { join_key: 0, output_key: 0, value: 0 }; batch_size]
  pieces.each_batch(cells, (edit keys, edit values) => {
    for at, value in values { rows[at] = Row { join_key: 0, output_key: 0, value } }
    var count = keys.size
    for column in columns { count = column.fill(edit keys[..count], edit rows[..count]) }
    visit(rows[..count])
  })
}

// Adds this column to each row's keys. Moves the rows that are matched to the front, along with
// their stored keys, and returns how many there are.
fn Column.fill(self, edit keys: [u64], edit rows: [Row]) -> Int {
  require keys.size == rows.size

  var count = 0
  for at in 0..keys.size {
    stored = @source.unpack(keys[at])
    coordinate = if @translation is some(translation) { translation[stored] } else { stored }
    if coordinate == unmatched { continue }

    var row = rows[at]
    if @join is some(field) { row.join_key |= field.pack(coordinate) }
    if @output is some(field) { row.output_key |= field.pack(coordinate) }
    keys[count] = keys[at]
    rows[count] = row
    count += 1
  }

  count
}
