// Splits totals into parts that add up to them.

part of sparsetable

// Splits each total over the dimensions in `over`, in proportion to the weights whose labels match
// its own. The weights have to have each of those dimensions, and the totals none. Any other that
// only the weights have is summed away first. A total with no weights is left out.
//
// Each part gets its exact share rounded down, and the units that are left go to the parts with the
// largest remainders, or in a tie to the first by its labels. A negative total is split as the
// positive one would be, with every sign reversed.
//
// The answer has the totals' dimensions, and then those in `over`.
pub fn apportion(totals: Table, weights: Table, over: [Str]) -> Divided fails Problem {
  keep = totals.dimension_names() + over
  check_distinct(keep)
  weights.check_has(over)
  tables: List<read Table> = [totals, weights]
  var matching = Matching.new(tables, keep)
  matching.check_width(matching.keep)

  // Keys then sort as their labels do, which is what decides a tie.
  part_axes = copy matching.keep[totals.dimensions.size..]
  for axis in part_axes { matching.sort_labels(axis) }
  found = parts(totals, weights, part_axes, matching)
  found.into_tables(tables, matching, labels => :negative_weight(labels))
}

fn parts(totals: Table, weights: Table, part_axes: [Int], matching: Matching) -> Found {
  from constants

  snapshots = [totals.cells.snapshot(), weights.cells.snapshot()]
  total_side = matching.side(0, totals, snapshots[0])
  weight_side = matching.side(1, weights, snapshots[1])

  // The parts take the same low bits of the answer's keys and the weights', the last axis lowest.
  part_columns = part_axes.reversed().map(axis => {
    weight_side.columns.first_where(column => column.axis == axis) else panic("the weights have it")
  })

  shared = total_side.columns.filter(column => rows.has_axis(weight_side.columns, column.axis))
  output = rows.laid_out(part_columns + total_side.columns)
  join_columns = rows.laid_out(part_columns + shared).split_off(part_axes.size)
  estimated_cells = matching.network.summed(matching.network.tables[1]).cells
  summed = Weights.of(weight_side, join_columns, output[..part_axes.size], estimated_cells)

  by_group = Lookup { map: summed.numbers, join: join_columns, output, fan_out: summed.fan_out() }
  scanned = by_group.scan(total_side, (edit outbox, key, total, number) => {
    split_total(edit outbox, key, total, summed.group(number))
  })

  peak = Peak.of_scan(scanned, snapshots, [total_side, weight_side]).with_weights(summed)
  Found { scanned, output, peak }
}

fn split_total(edit outbox: Outbox, key: u64, total: Int, group: Group) {
  if group.amounts.find_where(weight => weight < 0) is some(at) {
    return outbox.faults.add(key | group.part_keys[at], 1)
  }

  outbox.scratch_bytes = max(outbox.scratch_bytes, shares.splitting_bytes(group.amounts.size))
  for at, part in shares.split(total, group.amounts) {
    outbox.made.add(key | group.part_keys[at], part)
  }
}
