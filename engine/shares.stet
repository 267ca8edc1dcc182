// Splits a total in proportion to weights, by the method of largest remainders.

import sorted
import ./encoding { word_bytes }
import ./heap

// Returns a part for each weight. Each gets its share rounded down, and the units that are left go
// to those with the largest remainders, or in a tie to the earliest. A negative total is split as
// the positive one would be, with every sign reversed.
pub fn split(total: Int, weights: [i128]) -> List<Int> {
  require weights.size > 0, every weight in weights { weight > 0 }

  // Nothing is lost or made up, and no part is as much as a unit from its exact share.
  claim result.size == weights.size and result.sum() == total
  claim every at, part in result {
    -weights.sum() < part * weights.sum() - total * weights[at] < weights.sum()
  }

  // A part that's rounded away from zero had a better claim than any that's rounded toward it.
  claim every up in 0..weights.size {
    every down in 0..weights.size {
      up_excess = excess(result[up], total, weights[up], weights.sum())
      down_excess = excess(result[down], total, weights[down], weights.sum())
      if up_excess > 0 and down_excess <= 0 {
        comes_first(weights.sum() - up_excess, up, -down_excess, down)
      }
    }
  }

  (size, whole) = (i128(total).abs(), weights.sum())
  unit = if total < 0 { -1 } else { 1 }
  var parts = List.filled(weights.size, 0), remainders = List.filled(weights.size, i128(0))
  var left = size
  for at, weight in weights {
    invariant parts.size == weights.size and remainders.size == weights.size
    invariant parts[..at].sum() == unit * (size - left)
    invariant (size - left) * whole + remainders[..at].sum() == size * weights[..at].sum()
    invariant every done in 0..at {
      0 <= remainders[done] < whole
        and excess(parts[done], total, weights[done], whole) == -remainders[done]
    }

    (part, remainder) = share(size, weight, whole)
    (parts[at], remainders[at]) = (Int(unit * part), remainder)
    left -= part
  }

  if left > 0 {
    hand_out(edit parts, remainders, Int(left), unit, nth_largest(remainders, Int(left)))
  }

  parts
}

// How much further from zero a part is than its exact share, in units of 1 / whole.
spec fn excess(part: Int, total: Int, weight: Int, whole: Int) -> Int {
  if total < 0 { total * weight - part * whole } else { part * whole - total * weight }
}

spec fn comes_first(remainder: Int, at: Int, other_remainder: Int, other_at: Int) -> Bool {
  remainder > other_remainder or (remainder == other_remainder and at < other_at)
}

// Returns the most memory that `split` holds for this many weights: the parts, and two lists of
// remainders.
pub fn splitting_bytes(count: Int) -> Int {
  heap.list(count, word_bytes) + 2 * heap.list(count, 2 * word_bytes)
}

// Returns size * weight / whole, rounded down, and the remainder.
inline fn share(size: i128, weight: i128, whole: i128) -> (i128, i128) {
  require size >= 0, 0 < weight <= whole

  claim result.0 * whole + result.1 == size * weight and 0 <= result.1 < whole

  part = size.mul_div(weight, whole, :floor) else panic("a part is no more than its total")

  // The products may pass 128 bits, but their difference doesn't.
  prove 0 <= size * weight - part * whole < whole
  (part, wrapped_difference(size, weight, part, whole))
}

inline fn wrapped_difference(a: i128, b: i128, c: i128, d: i128) -> i128 {
  claim if 0 <= a * b - c * d <= i128.max_value() { result == a * b - c * d }

  a *% b -% c *% d
}

// Adds a unit to the `count` parts with the largest remainders, of which the least is `cutoff`.
// The search for that isn't proved, so it's checked here on every call.
fn hand_out(edit parts: [Int], remainders: [i128], count: Int, unit: Int, cutoff: i128) {
  require parts.size == remainders.size, unit == 1 or unit == -1, cutoff > 0
  require remainders.count(each => each > cutoff)
    <= count
    <= remainders.count(each => each >= cutoff)

  claim parts.sum() == (old parts).sum() + unit * count
  claim every at, part in parts {
    part == (old parts)[at] or (part == (old parts)[at] + unit and remainders[at] > 0)
  }

  claim every up in 0..parts.size {
    every down in 0..parts.size {
      if parts[up] != (old parts)[up] and parts[down] == (old parts)[down] {
        comes_first(remainders[up], up, remainders[down], down)
      }
    }
  }

  var ties = count - remainders.count(each => each > cutoff)
  for at, remainder in remainders {
    invariant 0 <= ties <= remainders[at..].count(each => each == cutoff)
    invariant parts.sum() + unit * (ties + remainders[at..].count(each => each > cutoff))
      == (old parts).sum() + unit * count
    invariant every later in at..parts.size { parts[later] == (old parts)[later] }
    invariant every done in 0..at {
      if parts[done] == (old parts)[done] {
        remainders[done] < cutoff or (remainders[done] == cutoff and ties == 0)
      } else {
        parts[done] == (old parts)[done] + unit and remainders[done] >= cutoff
      }
    }

    invariant every up in 0..at {
      every down in 0..up {
        parts[up] == (old parts)[up]
          or parts[down] != (old parts)[down]
          or remainders[up] > remainders[down]
      }
    }

    wins_tie = remainder == cutoff and ties > 0
    parts[at] += if remainder > cutoff or wins_tie { unit } else { 0 }
    ties -= Int(wins_tie)
  }
}

fn nth_largest(numbers: [i128], n: Int) -> i128 {
  var ordered = copy numbers
  sorted.select_nth(edit ordered, n - 1, (a, b) => a > b)
  ordered[n - 1]
}
