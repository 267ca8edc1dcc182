// How an operand's cells are spread over the labels of one axis.
//
// A label's weight is its number of cells, as a multiple of the mean for the axis.

import math
import ./bands
import ./encoding { word_bytes }
import ./heap

// The fraction of an axis's labels that's in each band. There are none if cells are spread evenly.
pub type Bands { fractions: List<F64> = [] }

// `weights` has the weight of each band's labels. If those aren't exact, then `by_label` has each
// label's own, until the table is summed or joined.
pub type Spread { weights: List<F64> = [], by_label: Frozen<List<F64>>? = none }

pub fn Bands.even() -> Bands { Bands {} }

pub fn Spread.even() -> Spread { Spread {} }

// `peak_bytes` is the most memory that it took to measure the spreads, including the counts.
pub data Measured { bands: Bands, spreads: List<Spread>, peak_bytes: Int }

// `counts` has each table's number of cells under each label. None may be zero.
pub fn measure(take counts: List<List<Int>>) -> Measured {
  banding = bands.of(counts)
  peak_bytes = banding.peak_bytes() + counts.sum(own => heap.list(own.size, word_bytes))
  if banding.bands.size == 1 {
    return Measured { bands: Bands.even(), spreads: counts.map(_ => Spread.even()), peak_bytes }
  }

  label_count = F64(counts[0].size)
  var spreads = List<Spread>()
  for at, own in take counts {
    mean = F64(own.sum()) / label_count
    spreads.push(Spread {
      weights: banding.bands.map(band => F64(band.cells[at]) / F64(band.label_count) / mean),
      by_label: if banding.is_exact {
        none
      } else {
        Frozen.of(own.map(count => F64(count) / mean))
      },
    })
  }

  fractions = banding.bands.map(band => F64(band.label_count) / label_count)
  Measured { bands: Bands { fractions }, spreads, peak_bytes }
}

pub fn Bands.bytes(self) -> Int { heap.list(@fractions.size, word_bytes) }

// The number of labels or bands that `overlap` may have to go through.
pub fn Spread.size(self) -> Int { @by_label?.size else @weights.size }

// The memory that each copy of it takes.
pub fn Spread.bytes(self) -> Int { heap.list(@weights.size, word_bytes) }

// The memory that its copies share.
pub fn Spread.shared_bytes(self) -> Int { heap.list(@by_label?.size else 0, word_bytes) }

// Returns how many pairs of cells match on the axis, as a multiple of how many would if they were
// spread evenly.
pub fn Bands.overlap(self, left: Spread, right: Spread) -> F64 {
  if @fractions.is_empty() { return 1.0 }
  if left.by_label is some(lefts) and right.by_label is some(rights) {
    return math.dot(lefts.value, rights.value) / F64(lefts.size)
  }

  var overlap = 0.0
  for at, fraction in @fractions { overlap += fraction * left.weights[at] * right.weights[at] }
  overlap
}

// Returns the spread of the pairs that match.
pub fn Bands.matched(self, left: Spread, right: Spread) -> Spread {
  @normalized(List.filled_by(@fractions.size, at => left.weights[at] * right.weights[at])).0
}

// Returns the spread once each label's weight has been changed, and the mean of the new weights.
pub fn Bands.changed(self, spread: Spread, change: fn(F64) -> F64) -> (Spread, F64) {
  if @fractions.is_empty() { return (Spread.even(), change(1.0)) }
  @normalized(spread.weights.map(weight => change(weight)))
}

// Returns the spread in the result of a join on other axes.
pub fn Spread.carried(self) -> Spread { Spread { weights: @weights } }

// Also returns the mean that the weights were divided by. If that's zero, so are they all.
fn Bands.normalized(self, take weights: List<F64>) -> (Spread, F64) {
  mean = math.dot(@fractions, weights)
  if mean > 0.0 {
    for edit weight in weights { weight /= mean }
  }

  (Spread { weights }, mean)
}
