// Exact division of figures, rounded to whole numbers.

import ./encoding { is_int }

// Whether `rounded` is the integer that's nearest to numerator / denominator, or of two that are
// equally near, the one that's further from zero.
spec fn is_nearest(rounded: Int, numerator: Int, denominator: Int) -> Bool {
  twice_error = 2 * (rounded * denominator - numerator).abs()
  twice_error < denominator.abs()
    or (twice_error == denominator.abs() and (rounded * denominator).abs() > numerator.abs())
}

// Returns figure * scale / divisor, rounded once, or none if that doesn't fit in an Int.
pub inline fn quotient(figure: Int, scale: Int, divisor: Int) -> Int? {
  require divisor != 0

  claim if result is some(answer) { is_nearest(answer, figure * scale, divisor) }
  claim every other: Int {
    if is_int(other) and is_nearest(other, figure * scale, divisor) { result == other }
  }

  product = i128(figure) * scale
  size = nearest(product.abs(), i128(divisor).abs())
  rounded = if (product < 0) == (divisor < 0) { size } else { -size }
  Int.of(rounded)
}

// A half goes up.
inline fn nearest(numerator: i128, denominator: i128) -> i128 {
  require numerator >= 0, denominator > 0

  claim result >= 0 and -denominator < 2 * (result * denominator - numerator) <= denominator

  (numerator + denominator / 2) / denominator
}
