// What a call's memory record counts. Each piece of a call reports its own bytes, and this file
// says which of those are held at the same time.

part of sparsetable

// The first three figures are the memory of hash slots, join indexes and the cells and sums that a
// step works with. Small buffers aren't counted.
pub data Memory {
  // What the given tables take, counting one each time that it's given.
  input_bytes: Int,
  // The most that was held at once on top of the inputs, including the answer.
  peak_bytes: Int,
  // What the answer's table takes.
  result_bytes: Int,
  // The most that was held at once for labels, on top of the inputs: to match them, to plan, and in
  // the answer. It may be up to about twice the real amount.
  label_bytes: Int,
}

// Allowances for the small records that a call keeps for each table, step and dimension. They're
// measured, and test/random_heap_use.stet compares them with the heap.
const bytes_per_table = 400
const bytes_per_step = 400
const bytes_per_dimension = 200

// The most that a call has held for cells, and for labels, while it worked on its figures.
data Peak { cell_bytes: Int, label_bytes: Int }

// Returns any call's record. The matching is held throughout, and with it what was needed to make
// it, then to estimate sizes and search for an order, and then to work on the figures.
fn Memory.of(
  tables: [read Table],
  matching: Matching,
  working: Peak,
  result_bytes: Int,
  search_bytes: Int = 0,
) -> Memory {
  shapes = matching.network.tables
  records = shapes.sum(shape => bytes_per_table + shape.held.size * bytes_per_dimension)

  // Estimating takes up to two copies of the shapes. A join's is no larger than its operands'.
  estimating_bytes = search_bytes + 2 * shapes.sum(shape => shape.bytes())
  Memory {
    input_bytes: tables.sum(input => input.bytes()),
    peak_bytes: working.cell_bytes,
    result_bytes,
    label_bytes: records
      + matching.bytes()
      + max(matching.scratch_bytes, max(estimating_bytes, working.label_bytes)),
  }
}

// The sides of a join or a scan are read one after the other.
fn bytes_to_read(sides: [read Side]) -> Int {
  var most = 0
  for side in sides { most = max(most, rows.reading_bytes(side.columns)) }
  most
}

// The steps that a contraction has taken, and the most that any of them took to read its sides.
type Ledger { steps: List<Step> = [], reading_bytes: Int = 0 }

// `held_bytes` is for the earlier results that were still needed, including this step's sides.
fn Ledger.add_step(
  edit self,
  take planned: PlannedStep,
  sides: [read Side],
  joined: Joined,
  held_bytes: Int,
) {
  @reading_bytes = max(@reading_bytes, bytes_to_read(sides))
  @steps.push(Step {
    planned,
    cells: joined.figures.size(),
    products: joined.products,
    index_bytes: joined.index_bytes,
    result_bytes: joined.figures.bytes(),
    peak_bytes: held_bytes + joined.peak_bytes,
  })
}

// Making the answer's table counts as part of the last step.
fn Ledger.add_answer(edit self, answer: Built) {
  edit last = @steps[@steps.size - 1]
  last.result_bytes = answer.table.bytes()
  last.peak_bytes = max(last.peak_bytes, answer.peak_bytes)
}

// Reading a step's sides, choosing the order again and making the answer never overlap.
fn Ledger.peak(self, snapshots: [Snapshot], replanner: Replanner, answer: Built) -> Peak {
  kept_bytes = snapshots.sum(snapshot => snapshot.bytes())
    + @steps.sum(step => step.own_bytes())
    + replanner.held_bytes
  Peak {
    cell_bytes: @steps.map(step => step.peak_bytes).max() else panic("there's always a step"),
    label_bytes: kept_bytes
      + max(max(@reading_bytes, replanner.scratch_bytes), answer.label_peak_bytes()),
  }
}

fn Step.own_bytes(self) -> Int {
  bytes_per_step
    + @planned.dimensions.sum(name => heap.handle_bytes + word_bytes + heap.block(name.size))
}

// `divide` and `apportion` both scan their first table, and then make two tables of what they
// found.
fn Peak.of_scan(scanned: Scanned, snapshots: [Snapshot], sides: [read Side]) -> Peak {
  Peak {
    cell_bytes: scanned.peak_bytes,
    label_bytes: snapshots.sum(snapshot => snapshot.bytes()) + bytes_to_read(sides),
  }
}

// The weights of `apportion` are summed before the scan, and held during it.
fn Peak.with_weights(self, summed: Weights) -> Peak {
  Peak { ..self, cell_bytes: max(summed.peak_bytes, summed.bytes() + @cell_bytes) }
}

// The unmatched cells are held while the answer is made, and then the answer while their table is.
fn Peak.with_tables(self, answer: Built, unmatched_bytes: Int, left_out: Built) -> Peak {
  cell_bytes = max(unmatched_bytes + answer.peak_bytes, answer.table.bytes() + left_out.peak_bytes)
  label_bytes =
    max(answer.label_peak_bytes(), answer.table.label_bytes() + left_out.label_peak_bytes())
  Peak { cell_bytes: max(@cell_bytes, cell_bytes), label_bytes: max(@label_bytes, label_bytes) }
}

fn Built.label_peak_bytes(self) -> Int { @table.label_bytes() + @label_scratch_bytes }
