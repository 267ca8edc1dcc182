type FewKeys = u8 where it < 40
type Bits = Int where 0 <= it < 64
data Addition { key: FewKeys, amount: Int, shift: Bits, cancels: Bool }

// Has just enough cells for amounts to wait. Half of the keys that the tests use are among them.
fn large_store() -> Store {
  var map = CellMap.new(0, min_cells_for_waiting + 2)
  for n in 0..min_cells_for_waiting + 2 { map.set(u64(20 + n), 1) }
  Store.of(map)
}

const large = large_store()

fn low_cells(all: [Piece]) -> Map<u64, Int> {
  var cells = Map<u64, Int>()
  pieces.each_cell(all, (key, value) => {
    if key < 40 { expect cells.put(key, value) is none }
  })

  cells
}

test "a store agrees with a Map, whatever is waiting" (additions: List<Addition>, is_small: Bool) {
  var store = copy large, model = low_cells([large.map.slots()]), reported = 0
  others = store.size() - model.size
  for addition in additions.repeat(4) {
    key = u64(addition.key)
    before = model.get(key) else 0
    amount = if addition.cancels {
      0 -% before
    } else {
      addition.amount >> if is_small { max(addition.shift, 8) } else { addition.shift }
    }

    is_added = store.can_add(key, amount)
    expect is_added == (before.checked_add(amount) is not none)
    if is_added {
      store.add(key, amount, (_, growths) => { reported += growths.sum() })
      model[key] = before + amount
    }

    model.retain((_, value) => value != 0)
    expect store.get(key) == (model.get(key) else 0) and store.size() == others + model.size
  }

  var found = [0; 40]
  store.get_all(List.filled_by(40, key => u64(key)), edit found)
  for key, value in found { expect value == (model.get(u64(key)) else 0) }

  expect store.map.size == large.size() + reported
  snapshot = store.snapshot()
  expect low_cells(snapshot.pieces()) == model and low_cells(snapshot.scattered_pieces()) == model
}

test "a full queue of the largest amounts that may wait can't overflow" {
  var store = copy large
  amount = each(Int(max_magnitude_for_waiting) - 1, -Int(max_magnitude_for_waiting))
  var added = 0
  while store.can_add(0, amount) {
    store.add(0, amount, (_, _) => {})
    added += 1
    if added == max_waiting - 1 { expect store.waiting == added }
  }

  expect added == 128 and store.get(0) == 128 * amount
}

const extremes = [Int.min_value(), Int.min_value() + 1, -1, 0, 1, Int.max_value()]

test "an amount of any size takes a figure to any total that fits, after what's queued" {
  (before, after) = (extremes[each(0..extremes.size)], extremes[each(0..extremes.size)])
  var store = copy large, reported = 0
  for (key, amount) in [(u64(1), i128(5)), (u64(0), i128(before)), (u64(0), i128(after) - before)] {
    expect store.can_add_i128(key, amount)
    store.add_i128(key, amount, (_, growths) => { reported += growths.sum() })
  }

  expect store.get(0) == after and store.get(1) == 5
  expect store.size() == large.size() + 1 + Int(after != 0)
  expect store.map.size == large.size() + reported
  expect not store.can_add_i128(0, i128(Int.max_value()) - after + 1)
  expect not store.can_add_i128(0, i128(Int.min_value()) - after - 1)
}
