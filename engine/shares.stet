// Splits a total in proportion to weights, by the method of largest remainders.

import sorted
import ./encoding { word_bytes }
import ./heap

// Returns a part for each weight. Each gets its share rounded down, and the units that are left go
// to those with the largest remainders, or in a tie to the earliest. A negative total is split as
// the positive one would be, with every sign reversed.
pub fn split(total: Int, weights: [i128]) -> List<Int> {
  require weights.size > 0, every weight in weights { weight > 0 }

  size = i128(total).abs()
  whole = weights.sum()
  var parts = List.filled(weights.size, 0), remainders = List.filled(weights.size, i128(0))
  var left = size
  sign = if total < 0 { -1 } else { 1 }
  for at, weight in weights {
    part = size.mul_div(weight, whole, :floor) else panic("a part is no more than its total")
    parts[at] = Int(sign * part)
    remainders[at] = size *% weight -% part *% whole
    left -= part
  }

  if left > 0 { hand_out(edit parts, remainders, Int(left), sign) }
  parts
}

// Returns the most memory that `split` holds for this many weights: the parts, and two lists of
// remainders.
pub fn splitting_bytes(count: Int) -> Int {
  heap.list(count, word_bytes) + 2 * heap.list(count, 2 * word_bytes)
}

fn hand_out(edit parts: [Int], remainders: [i128], count: Int, unit: Int) {
  cutoff = nth_largest(remainders, count)
  var ties = count - remainders.count(remainder => remainder > cutoff)
  for at, remainder in remainders {
    wins_tie = remainder == cutoff and ties > 0
    parts[at] += if remainder > cutoff or wins_tie { unit } else { 0 }
    ties -= Int(wins_tie)
  }
}

fn nth_largest(numbers: [i128], n: Int) -> i128 {
  var ordered = copy numbers
  sorted.select_nth(edit ordered, n - 1, (a, b) => a > b)
  ordered[n - 1]
}
