import big { Integer }
import ./encoding { Cell }
import ./packing { Field }

const fan_out = 64
const row_count = 1100

// Row n has n * spread on its one axis, which goes into the output above the 6 bits of the index's
// one group. So the work is enough for two lanes. One row in `period` has the value, or in the
// second half nearly cancels it.
data Case { spread: Int, label_count: Size, value: Int, period: Int = 1 }

fn Case.row(self, n: Int) -> Cell {
  value = if n % @period == 0 { @value } else { 3 }
  Cell {
    key: u64(n * @spread % @label_count),
    value: if n < row_count / 2 { value } else { 1 - value },
  }
}

// The rows are given once for each of the places.
fn Case.summed(self, places: [Int] = [0]) -> Summed {
  words = List.filled_by(row_count, n => @row(n)).flat_map(cell => [cell.key, u64.wrap(cell.value)])
  columns = [Column { axis: 0, label_count: @label_count, field: Field { shift: 0, bits: 40 } }]
  others = [Column { axis: 1, label_count: fan_out, field: Field { shift: 0, bits: 6 } }]
  other_words = List.filled_by(2 * fan_out, at => u64(at / 2 + at % 2))
  output = rows.laid_out(others[..] + columns)
  cells = [Piece { words: other_words, encoding: encoding.wide }]
  indexes = [Index.of_groups(cells, Reader.new(others, [], output), 0, none)]
  digits = List.filled_by(places[places.size - 1] + 1, place => {
    if places.has(place) { [Piece { words, encoding: encoding.wide }].list() } else { [] }
  })

  Scan {
    digits,
    columns,
    size: row_count * places.size,
    indexes,
    join: [],
    output,
    seed: 1,
    room: 100,
  }.sum()
}

fn expect_exact_sums(case: Case, places: [Int] = [0]) {
  var totals = Map<u64, Integer>()
  for n in 0..row_count {
    edit total = totals.get_or_insert(case.row(n).key, Integer.from_int(0))
    for place in places {
      total = total.add(Integer.from_int(case.row(n).value).shl(64 * place))
    }
  }

  summed = case.summed(places)
  var found = Map<u64, Integer>()
  for place, cells in summed.figures.pieces() {
    var keys = Set<u64>()
    pieces.each_cell(cells, (key, value) => {
      expect keys.add(key)
      edit figure = found.get_or_insert(key, Integer.from_int(0))
      figure = figure.add(Integer.from_int(value).shl(64 * place))
    })
  }

  expect summed.products == places.size * row_count * fan_out
    and found.size == totals.size * fan_out
  for key, figure in found { expect figure == totals[key >> 6].mul_int(Int(key & 63) + 1) }
}

test "lanes give the exact sums, separately or in groups, dense or hashed" {
  set_time_limit(120s)
  (spread, label_count) = each((1, 2), (1, 550), (999_983, 1 << 30))
  expect_exact_sums(Case { spread, label_count, value: each(2, 1 << 62) })
}

test "a group whose dense sums overflow leaves nothing in them for the lane's next group" {
  set_time_limit(120s)
  expect_exact_sums(Case { spread: 1, label_count: 550, value: 1 << 62, period: 110 })
}

test "rows with several digits, or only a higher one, are summed exactly" {
  set_time_limit(120s)
  case = Case { spread: 1, label_count: each(2, 550), value: 1 << 62 }
  expect_exact_sums(case, each([1].list(), [0, 2].list()))
}

// Two lanes each have sums for all 128 keys, and a third set of sums adds their figures together.
test "separate lanes count their own sums and figures, and the sums that add those together" {
  dense = 128 * 8
  expect Case { spread: 1, label_count: 2, value: 2 }.summed().scratch_bytes
    == 3 * dense + 2 * 128 * 8
}

// Each set of hashed sums starts with room for 100 keys, which takes 512 words.
test "a lane that overflows counts its hashed sums as well as its dense ones" {
  case = Case { spread: 1, label_count: 2, value: 1 << 62 }

  // Every sum has a carry, and the map of those peaks as it doubles to 512 words.
  hashed = (512 + 256 + 512) * 8
  scratch_bytes = case.summed().scratch_bytes
  expect scratch_bytes >= 2 * 128 * 8 + 3 * hashed + 2 * 128 * 8
}

test "lanes that take whole groups count the grouped cells, and each lane's largest sums" {
  // There's a buffer for the rows and a batch more, and then a word for each row.
  rows_bytes = (row_count + batch_size) * 18 + row_count * 8

  // There are 64 groups with a start each and an end, and two lanes with 1,024 dense sums each.
  dense = Case { spread: 1, label_count: 550, value: 2 }
  expect dense.summed().scratch_bytes == rows_bytes + (65 + 2 * 1024) * 8

  // Of 512 groups, those in use have 4 rows, whose 256 sums peak as they double to 1,024 words.
  hashed = Case { spread: 1 << 19, label_count: 1 << 30, value: 2 }
  expect hashed.summed().scratch_bytes == rows_bytes + (513 + 2 * (512 + 1024)) * 8

  // Here only the first lane's first groups have 4 rows. The others have 3, and need half as much.
  uneven = Case { ..hashed, spread: 5 << 17 }
  expect uneven.summed().scratch_bytes == rows_bytes + (513 + 512 + 1024 + 256 + 512) * 8
}

test "the grouped cells of every digit are counted" {
  case = Case { spread: 1 << 19, label_count: 1 << 30, value: 2 }
  grouped = (row_count + batch_size) * 18 + (row_count + 513) * 8
  sums = (512 + 1024) * 8
  expect case.summed([1]).scratch_bytes >= grouped + (row_count + batch_size) * 18 + 2 * sums
}

test "the largest groups go first, and no more lanes are used than were asked for" (
  sizes: List<u16>,
  lanes: u8,
) {
  shares = share_groups(sizes.map(size => Int(size)), Int(lanes) + 1)
  order = shares.flatten()
  expect shares.size <= Int(lanes) + 1 and order.is_sorted_by(number => -Int(sizes[number]))
  expect order.sorted() == List.filled_by(sizes.size, at => at).filter(at => sizes[at] > 0)
}
