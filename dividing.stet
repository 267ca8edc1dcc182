// Divides figures, and gives back those that have nothing to be divided by.

part of sparsetable

// `left_out` has the given figures that had no match, with their own dimensions and labels. The
// memory's `result_bytes` counts both tables.
pub data Divided { table: Table, left_out: Table, memory: Memory }

// Multiplies each figure by `scale`, divides it by the divisor that matches its labels, and rounds
// once to the nearest integer. A half goes away from zero. A figure whose divisor is empty is left
// out.
//
// The figures have to have every dimension of the divisors. The answer has the figures' dimensions.
pub fn divide(figures: Table, divisors: Table, scale: Int) -> Divided fails Problem {
  figures.check_has(divisors.dimension_names())
  tables: List<read Table> = [figures, divisors]

  // The answer has no more labels than the figures do, so it can't be too wide.
  matching = Matching.new(tables, figures.dimension_names())
  quotients(figures, divisors, scale, matching)
    .into_tables(tables, matching, labels => :overflow(labels))
}

fn Table.check_has(self, names: [Str]) fails Problem {
  for name in names {
    if @find_dimension(name) is none { fail :unknown_dimension(name) }
  }
}

// The cells that came of scanning the first table, and the columns of their output keys.
// `label_bytes` is the most that it took for labels, besides the matching.
type Found { scanned: Scanned, output: List<Column>, label_bytes: Int }

fn quotients(figures: Table, divisors: Table, scale: Int, matching: Matching) -> Found {
  from constants

  snapshot = figures.cells.snapshot()
  side = matching.side(0, figures, snapshot)
  output = rows.laid_out(side.columns)
  by_divisor = Lookup { map: divisors.cells, join: matching.columns(1, divisors), output }
  scanned = by_divisor.scan(side, (edit lane, key, figure, divisor) => {
    if rounding.quotient(figure, scale, divisor) is some(rounded) {
      lane.made.add(key, rounded)
    } else {
      lane.faults.add(key, 1)
    }
  })

  Found { scanned, output, label_bytes: snapshot.bytes() + rows.reading_bytes(side.columns) }
}

// If any cell is at fault, this fails with what `refusal` makes of the first one's labels.
fn Found.into_tables(
  take self,
  tables: [read Table],
  matching: Matching,
  refusal: fn(take List<Text>) -> Problem,
) -> Divided fails Problem {
  Scanned { made, faults, unmatched, peak_bytes } = take @scanned
  dimensions = matching.kept_dimensions(@output)
  if first_by_labels(dimensions, blocks.pieces_of(faults)) is some(labels) { fail refusal(labels) }

  unmatched_bytes = blocks.bytes_of(unmatched)
  answer = Built.of(dimensions, made)
  rest = tables[0].part(unmatched)

  // The unmatched cells are held while the answer is made, and then the answer while their table
  // is.
  building_bytes = max(unmatched_bytes + answer.peak_bytes, answer.table.bytes() + rest.peak_bytes)
  building_label_bytes = answer.table.label_bytes()
    + max(answer.label_scratch_bytes, rest.table.label_bytes() + rest.label_scratch_bytes)
  memory = Memory {
    input_bytes: tables.sum(input => input.bytes()),
    peak_bytes: max(peak_bytes, building_bytes),
    result_bytes: answer.table.bytes() + rest.table.bytes(),
    label_bytes: matching.label_peak(Order { joins: [] }, max(@label_bytes, building_label_bytes)),
  }

  Divided { table: take answer.table, left_out: take rest.table, memory }
}
