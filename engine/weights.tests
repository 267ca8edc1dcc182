import ./item_sizes { expect_item_bytes }
import ./packing { Field }

type Few = u8 where it < 3

fn column(axis: Int, shift: Int) -> Column {
  Column { axis, label_count: 4, field: Field { shift, bits: 2 } }
}

// A cell has a part, a coordinate that's summed away and a join key, in that order of bits.
fn weights_of(cells: Map<(Few, Few, Few), Int>) -> Weights {
  var map = CellMap.new(0)
  for (part, away, joined), value in cells {
    map.set(u64(part) | (u64(away) << 2) | (u64(joined) << 4), value)
  }

  columns = [column(0, 0), column(1, 2), column(2, 4)].list()
  side = Side { digits: [[map.slots()]], columns, size: map.size }

  // The join keys reach the top bit.
  Weights.of(side, [column(2, 62)], [column(0, 0)], estimated_cells: 0.0)
}

test "each group has its exact sums that aren't zero, in order" (cells: Map<(Few, Few, Few), Int>) {
  weights = weights_of(cells)
  for joined in 0..3 {
    var sums = [i128(0); 3]
    for (part, _, other), value in cells {
      if other == joined { sums[part] += value }
    }

    parts = [u64(0), 1, 2].filter(part => sums[Int(part)] != 0)
    number = weights.numbers.get(u64(joined) << 62)
    expect (number == 0) == parts.is_empty()
    if number == 0 { continue }
    expect weights.group(number).part_keys == parts
    expect weights.group(number).amounts == parts.map(part => sums[Int(part)])
  }
}

test "a sum may have a high digit and no low one" {
  least = Int.min_value()
  weights = weights_of(Map.of_pairs([((Few(1), Few(0), Few(0)), least), ((1, 1, 0), least)]))
  expect weights.group(weights.numbers.get(0)).amounts == [-(i128(1) << 64)]
}

test "the sizes that are written out are right" {
  expect_item_bytes(term_bytes, () => Term { key: 0, amount: 0 })
  expect_item_bytes(amount_bytes, () => i128(0))
}
