// Divides figures, and gives back those that have nothing to be divided by.

part of sparsetable

// `left_out` has the given figures that had no match, with their own dimensions and labels. The
// memory's `result_bytes` counts both tables.
pub data Divided { table: Table, left_out: Table, memory: Memory }

// Multiplies each figure by `scale`, divides it by the divisor that matches its labels, and rounds
// once to the nearest integer. A half goes away from zero. A figure whose divisor is empty is left
// out.
//
// The figures have to have every dimension of the divisors. The answer has the figures' dimensions.
pub fn divide(figures: Table, divisors: Table, scale: Int) -> Divided fails Problem {
  figures.check_has(divisors.dimension_names())
  tables: List<read Table> = [figures, divisors]

  // The answer has no more labels than the figures do, so it can't be too wide.
  matching = Matching.new(tables, figures.dimension_names())
  quotients(figures, divisors, scale, matching)
    .into_tables(tables, matching, labels => :overflow(labels))
}

// The cells that came of scanning the first table, and the columns of their output keys.
type Found { scanned: Scanned, output: List<Column>, peak: Peak }

fn quotients(figures: Table, divisors: Table, scale: Int, matching: Matching) -> Found {
  from constants

  snapshots = [figures.cells.snapshot()]
  side = matching.side(0, figures, snapshots[0])
  output = rows.laid_out(side.columns)
  by_divisor = Lookup { map: divisors.cells, join: matching.columns(1, divisors), output }
  scanned = by_divisor.scan(side, (edit outbox, key, figure, divisor) => {
    if rounding.quotient(figure, scale, divisor) is some(rounded) {
      outbox.made.add(key, rounded)
    } else {
      outbox.faults.add(key, 1)
    }
  })

  peak = Peak.of_scan(scanned, snapshots, [side])
  Found { scanned, output, peak }
}

// If any cell is at fault, this fails with what `refusal` makes of the first one's labels.
fn Found.into_tables(
  take self,
  tables: [read Table],
  matching: Matching,
  refusal: fn(take List<Text>) -> Problem,
) -> Divided fails Problem {
  Scanned { made, faults, unmatched, .. } = take @scanned
  dimensions = matching.kept_dimensions(@output)
  if first_by_labels(dimensions, blocks.pieces_of(faults)) is some(labels) { fail refusal(labels) }

  unmatched_bytes = blocks.bytes_of(unmatched)
  answer = Built.of(dimensions, made)
  left_out = tables[0].with_only(unmatched)

  peak = @peak.with_tables(answer, unmatched_bytes, left_out)
  memory = Memory.of(tables, matching, peak, answer.table.bytes() + left_out.table.bytes())
  Divided { table: take answer.table, left_out: take left_out.table, memory }
}
