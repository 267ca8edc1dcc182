// Sorts an axis's labels into a few bands. The labels of a band have about as many cells as each
// other in every table, so estimates can be made a band at a time. The planner tries thousands of
// joins, and couldn't go through every label for each.

import ./encoding { word_bytes }
import ./heap

const max_bands_per_table = 16

// The room that each of these records takes in a list.
const band_bytes = 32
const tally_bytes = 24
const run_bytes = 56

// `cells` has the number of cells that each table has under these labels.
pub data Band { label_count: Int, cells: List<Int> }

// It's exact if the labels of each band have just the same counts.
pub data Banding { bands: List<Band>, is_exact: Bool }

// `counts` has each table's number of cells under each label. None may be zero.
//
// The band that's most uneven is split each time, so the heaviest labels are the first to be set
// apart, whichever table they're heavy in.
pub fn of(counts: [List<Int>]) -> Banding {
  require not counts.is_empty()

  var labels = List.filled_by(counts[0].size, label => label)
  whole = tally(counts, labels)
  var runs = [Run.new(0, labels.size, whole, whole)].list()
  loop {
    worst = runs.find_max_by(run => run.error) else panic("there's always a run")
    is_exact = runs[worst].error == 0.0
    if is_exact or runs.size == max_bands_per_table * counts.size {
      return Banding { bands: runs.map(run => run.band()), is_exact }
    }

    (heavy, light) = runs[worst].split(counts, whole, edit labels)
    runs[worst] = heavy
    runs.push(light)
  }
}

// Returns the most memory that it took to make them, including their own.
pub fn Banding.peak_bytes(self) -> Int {
  heap.list(@bands.sum(band => band.label_count), word_bytes)
    + heap.grown_list(@bands.size, run_bytes + band_bytes)
    + @bands.sum(
      band => heap.list(band.cells.size, tally_bytes) + heap.list(band.cells.size, word_bytes)
    )
}

// The sum of one table's counts for some labels, and the sum of their squares.
data Tally { cells: Int, squares: i128 }

fn tally(counts: [List<Int>], labels: [Int]) -> List<Tally> {
  counts.map(own => {
    var cells = 0, squares: i128 = 0
    for label in labels {
      cells += own[label]
      squares += i128(own[label]) * own[label]
    }

    Tally { cells, squares }
  })
}

// A band that's being made, whose labels lie together in a list of them all. `error` is how far
// their shares of a table's cells are from equal, as a sum of squares, in the table where that's
// largest.
type Run { start: Int, end: Int, tallies: List<Tally>, most_uneven: Int, error: F64 }

fn Run.new(start: Int, end: Int, take tallies: List<Tally>, whole: [Tally]) -> Run {
  var most_uneven = 0, error = 0.0
  for at, each in tallies {
    // This is worked out in integers, so that it's zero just when the counts are equal.
    scatter = each.squares * (end - start) - i128(each.cells) * each.cells
    if scatter == 0 { continue }
    own_error = F64(scatter) / F64(end - start) / F64(whole[at].cells).powi(2)
    if own_error > error { (most_uneven, error) = (at, own_error) }
  }

  Run { start, end, tallies, most_uneven, error }
}

fn Run.band(self) -> Band {
  Band { label_count: @end - @start, cells: @tallies.map(each => each.cells) }
}

// Returns the heavier labels and the lighter ones. The counts have to differ.
fn Run.split(self, counts: [List<Int>], whole: [Tally], edit labels: [Int]) -> (Run, Run) {
  // This is the mean count under a cell's label, so a label that has most of the cells is set apart
  // at once. It lies between the least count and the greatest, so neither side is empty.
  limit = Int(@tallies[@most_uneven].squares / @tallies[@most_uneven].cells)
  own = counts[@most_uneven]
  var middle = @start
  for at in @start..@end {
    if own[labels[at]] > limit {
      labels.swap(at, middle)
      middle += 1
    }
  }

  // Only the smaller side is read in every table, and the other has what's left.
  is_heavy_smaller = middle - @start < @end - middle
  smaller =
    tally(counts, if is_heavy_smaller { labels[@start..middle] } else { labels[middle..@end] })
  larger = List.filled_by(smaller.size, at => Tally {
    cells: @tallies[at].cells - smaller[at].cells,
    squares: @tallies[at].squares - smaller[at].squares,
  })

  (heavy, light) = if is_heavy_smaller { (smaller, larger) } else { (larger, smaller) }
  (Run.new(@start, middle, heavy, whole), Run.new(middle, @end, light, whole))
}
