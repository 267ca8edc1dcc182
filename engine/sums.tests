import big { Integer }
import ./pieces

const most = Int.max_value()
const least = Int.min_value()

fn Sums.figures(self) -> Figures {
  var figures = Figures.new()
  @copy_to(edit figures)
  figures
}

fn exact(figures: Figures, key: u64) -> Integer {
  var total = Integer.from_int(0)
  for digit in reverse figures.digits { total = total.shl(64).add_int(CellMap.of(digit).get(key)) }
  total
}

fn overflows(figures: Figures) -> Set<u64> {
  var keys = Set<u64>()
  pieces.each_cell(figures.overflows(), (key, _) => { _ = keys.add(key) })
  keys
}

type Few = u8 where it < 3
data Addition { place: Few, key: Few, left: Int, right: Int }

test "sums agree with big integers" (additions: List<Addition>) {
  var sums = Sums.new(0), model = List.filled(3, Integer.from_int(0))
  for each in additions {
    sums.add_all(each.place, [each.key], [each.left], [each.right])
    product = Integer.from_int(each.left).mul_int(each.right).shl(64 * Int(each.place))
    model[each.key] = model[each.key].add(product)
  }

  figures = sums.figures()
  for key, total in model {
    expect exact(figures, u64(key)) == total
    expect overflows(figures).has(u64(key)) == (total.to_int() is none)
  }

  expect (figures.digits.size == 1) == overflows(figures).is_empty()
}

test "a sum can pass 128 bits and come back" {
  var sums = Sums.new(0)
  for _ in 0..9 { sums.add_all(0, [7], [least], [least]) }
  expect sums.digits.size == 3
  for _ in 0..9 { sums.add_all(0, [7], [least], [most]) }
  for _ in 0..10 { sums.add_all(0, [7], [least], [1]) }
  expect CellMap.of(sums.figures().into_ints()).get(7) == least
}

test "sums that cancel leave no slots behind" {
  var sums = Sums.new(0)
  for sign in [1, -1] {
    keys = List.filled_by(100, key => u64(key))
    sums.add_all(0, keys, List.filled(100, most), List.filled(100, 4 * sign))
  }

  expect sums.figures().bytes() == 0 and sums.figures().into_ints().is_empty()
}
