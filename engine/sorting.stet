// Sorts cells by new keys, in parallel. They're grouped by the top bits of those keys, and then
// each group is sorted by itself.

import parallel
import ./blocks { Block }
import ./dense_sums { DenseSums }
import ./encoding { Cell }
import ./grouping
import ./packing
import ./pieces { Pick, Piece, batch_size }

const min_group_cells = 4096

// A group is sorted by putting each value in its key's place, if there are at most this many places
// for each cell.
const max_places_per_cell = 8

// `rekey` is given some keys and as many zeros, and changes those to the cells' new keys, which
// have `key_bits` bits and are all different.
pub inline fn sorted(
  cells: [Piece],
  size: Int,
  key_bits: Int,
  rekey: pure fn([u64], edit [u64]),
) -> List<Block> {
  group_bits = min(min((size / min_group_cells).bit_width(), grouping.max_group_bits), key_bits)
  grouped = grouping.group(
    cells,
    Pick {},
    size,
    1 << group_bits,
    (edit keys, edit _, edit groups) => {
      var new_keys = [u64(0); batch_size]
      rekey(keys, edit new_keys[..keys.size])
      keys.copy_from(new_keys[..keys.size])
      grouping.by_top_bits(keys, key_bits, group_bits, edit groups)
      keys.size
    },
  )

  range_bits = key_bits - group_bits
  parallel.filled_by(1 << group_bits, number => {
    count = grouped.sizes[number]
    if range_bits < (max_places_per_cell * count).bit_width() {
      sort_by_placing(grouped.pieces(number), u64(number) << range_bits, range_bits)
    } else {
      sort_by_radix(grouped.pieces(number), count)
    }
  })
}

fn sort_by_placing(group: [Piece], first_key: u64, range_bits: Int) -> Block {
  var places = DenseSums.new(range_bits)
  pieces.each_batch(group, (edit keys, edit values) => places.set_all(first_key, keys, values))
  places.drain(first_key)
}

fn sort_by_radix(group: [Piece], size: Int) -> Block {
  var cells = List<Cell>()
  cells.reserve_exact(size)
  pieces.each_cell(group, (key, value) => cells.push(Cell { key, value }))
  cells.sort_by_int(cell => packing.sort_key(cell.key))
  Block.of_cells(cells)
}
