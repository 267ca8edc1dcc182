type KeyBits = Int where 1 <= it <= 64

fn expect_sorted_by_flipped_keys(given: Map<u64, Int>, key_bits: KeyBits) {
  all_bits = u64.max_value() >> (64 - key_bits)
  words = given.map((key, value) => [key, u64.wrap(value)].list()).flatten()
  cells = [Piece { words, encoding: encoding.wide }]
  result = sorted(cells, given.size, key_bits, (keys, edit new_keys) => {
    for at, key in keys { new_keys[at] = key ^ all_bits }
  })

  var found = List<(u64, Int)>()
  pieces.each_cell(blocks.pieces_of(result), (key, value) => found.push((key, value)))
  expect found == given.map((key, value) => (key ^ all_bits, value)).sorted()
}

test "cells come out in the order of their new keys" (cells: List<(u64, Int)>, key_bits: KeyBits) {
  var given = Map.of(cells, ((key, value)) => (key >> (64 - key_bits), value))
  given.retain((_, value) => value != 0)
  expect_sorted_by_flipped_keys(given, key_bits)
}

test "one group can be placed while another is sorted by radix" {
  keys = List.filled_by(min_group_cells, n => u64(3 * n)) + [20_000, 30_000, 25_000]
  expect_sorted_by_flipped_keys(Map.of(keys, key => (key, Int(key) + 1)), 15)
}
