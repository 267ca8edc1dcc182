type FewKeys = u8 where it < 24
type Step = set(FewKeys, Int) | remove(FewKeys) | shrink

test "it agrees with a Map that drops its zeros" (seed: u64, steps: List<Step>) {
  var map = CellMap.new(seed), model = Map<u64, Int>()
  for step in steps {
    match step {
      :set(key, value) => {
        map.set(key, value)
        model[u64(key)] = value
      }
      :remove(key) => {
        map.set(key, 0)
        model[u64(key)] = 0
      }
      :shrink => map.shrink_to_fit()
    }

    model.retain((_, value) => value != 0)
    expect map.size == model.size and map.slots.count(cell => cell.value != 0) == model.size
    for key in 0..24 { expect map.get(u64(key)) == (model.get(u64(key)) else 0) }
  }

  var visited = Map<u64, Int>()
  map.each(cell => { expect visited.put(cell.key, cell.value) is none })
  expect visited == model
}

test "removing a cell from a full map never hides another" (seed: u64) {
  var map = CellMap.new(seed)
  for key in 0..48 { map.set(u64(key), key + 1) }
  expect map.slots.size == 64
  for removed in 0..48 {
    map.set(u64(removed), 0)
    for key in 0..48 {
      expect map.get(u64(key)) == if key > removed { key + 1 } else { 0 }
    }
  }
}

test "the lowest and highest keys are ordinary ones" {
  var map = CellMap.new(0)
  map.set(0, Int.min_value())
  map.set(u64.max_value(), Int.max_value())
  expect map.get(0) == Int.min_value() and map.get(u64.max_value()) == Int.max_value()
}

test "a map that empties gives its slots back" {
  var map = CellMap.new(0)
  for key in 0..1000 { map.set(u64(key), 1) }
  expect map.bytes() == 2048 * 16
  for key in 0..1000 {
    map.set(u64(key), 0)
    map.shrink_if_sparse()
    expect map.slots.size <= max(4, map.size * 8)
  }
}

test slots_for {
  0  => 4
  3  => 4
  4  => 8
  48 => 64
  49 => 128
}
