const most = Int.max_value()
const least = Int.min_value()

expect split(7, [2, 5, 3]) == [1, 4, 2]
expect split(0, [1, 2]) == [0, 0]
expect split(least, [5]) == [least]

test "a tie goes to the earliest, once the larger remainders have had theirs" {
  sign = each(1, -1)
  expect split(sign * 100, [1, 1, 1]) == [sign * 34, sign * 33, sign * 33]
  expect split(sign * 3, [1, 1, 1, 1, 2]) == [sign, sign, 0, 0, sign]
}

test "products may need more than 128 bits" {
  huge = i128(1) << 118
  expect split(most, [2 * huge, huge]) == [6_148_914_691_236_517_205, 3_074_457_345_618_258_602]
  expect split(least, [2 * huge, huge]) == [-6_148_914_691_236_517_205, -3_074_457_345_618_258_603]
  expect split(most, [huge, huge + 1]) == [most / 2, most / 2 + 1]
}
