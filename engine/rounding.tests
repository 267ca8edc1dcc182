const most = Int.max_value()
const least = Int.min_value()

test "a half goes away from zero, whichever signs there are" {
  (first, second, third) = (each(1, -1), each(1, -1), each(1, -1))
  sign = first * second * third
  expect quotient(5 * first, 100 * second, 200 * third) == 3 * sign
  expect quotient(5 * first, 99 * second, 200 * third) == 2 * sign
  expect quotient(first, second, 2 * third) == sign
  expect quotient(first, second, 3 * third) == 0
}

test "only a rounded quotient that doesn't fit is refused" {
  expect quotient(least, least, least) == least
  expect quotient(least, -1, -1) == least
  expect quotient(least, 1, -1) is none
  expect quotient(least, 0, -1) == 0
  expect quotient(1 << 62, 1, least) == -1

  // This product is 2^64 - 1, so its half is just between the greatest Int and the next integer.
  expect quotient((1 << 32) + 1, (1 << 32) - 1, 2) is none
  expect quotient((1 << 32) + 1, (1 << 32) - 1, -2) == least
  expect quotient(most, 2, 2) == most
}
