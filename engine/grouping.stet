// Sorts cells into numbered groups, in parallel. Work that would range over a large array can then
// be done a group at a time, each on one core and within its cache.

import parallel
import ./encoding { Cell, Encoding, word_bytes }
import ./pieces { Pick, Piece, batch_size }

pub const max_group_bits = 9

// Cells are sorted this many at a time, which keeps the sort within a core's cache.
const run_cells = 1 << 14
const buffer_bytes_per_cell = 18

// Cells in the order of their groups. `starts` has each group's first word, and then the end.
type Run { words: List<u64>, encoding: Encoding, starts: List<Int> }

// `bytes` counts all that was allocated to make it.
pub type Grouped { runs: List<Run>, pub readonly sizes: List<Int>, pub readonly bytes: Int }

// `prepare` is given the keys and values of each batch that's picked, and fills in their groups. It
// may change cells, or drop some by moving the others to the front, and returns how many are left.
// `expected` is roughly how many that will be in all.
pub inline fn group(
  cells: [Piece],
  pick: Pick,
  expected: Int,
  group_count: Int,
  prepare: pure fn(edit [u64], edit [Int], edit [u16]) -> Int,
) -> Grouped {
  require 1 <= group_count <= 1 << max_group_bits

  lanes = pieces.share_out(cells, pieces.lanes_for(pieces.word_count(cells)))
  room = min(expected / lanes.size + batch_size, run_cells)
  runs = parallel.map(lanes, lane => {
    var buffer = Buffer.new(room), groups = [u16(0); batch_size], made = List<Run>()
    pieces.each_picked(lane, pick, (edit keys, edit values) => {
      count = prepare(edit keys, edit values, edit groups[..keys.size])
      if buffer.size + count > room { made.push(buffer.sort(group_count)) }
      buffer.extend(keys[..count], values[..count], groups[..count])
    })

    made.push(buffer.sort(group_count))
    made
  })

  Grouped.of(runs, group_count, lanes.size * room * buffer_bytes_per_cell)
}

// Sets each key's group to the top `group_bits` of its `key_bits` bits.
pub simd fn by_top_bits(keys: [u64], key_bits: Int, group_bits: Int, edit groups: [u16]) {
  require groups.size == keys.size, 0 <= group_bits <= key_bits <= 64

  if group_bits == 0 { return groups.fill(0) }
  for at, key in keys { groups[at] = u16(key >> (key_bits - group_bits)) }
}

fn Grouped.of(take lanes: List<List<Run>>, group_count: Int, buffer_bytes: Int) -> Grouped {
  var runs = List<Run>(), sizes = List.filled(group_count, 0)
  for lane in take lanes { runs.append(lane) }
  for run in runs {
    for number, edit size in sizes {
      size += (run.starts[number + 1] - run.starts[number]) >> run.encoding.extra
    }
  }

  bytes = buffer_bytes + runs.sum(run => (run.words.size + run.starts.size) * word_bytes)
  Grouped { runs, sizes, bytes }
}

// Returns one group's cells, in the order that they came in.
pub fn Grouped.pieces(self, number: Int) -> List<Piece> {
  var found = List<Piece>()
  found.reserve(@runs.size)
  for run in @runs {
    words = run.words[run.starts[number]..run.starts[number + 1]]
    if not words.is_empty() {
      found.push(Piece { words, encoding: run.encoding, is_full: true })
    }
  }

  found
}

type Buffer { keys: List<u64>, values: List<Int>, groups: List<u16>, size: Int = 0 }

fn Buffer.new(room: Int) -> Buffer {
  Buffer {
    keys: List.filled(room, u64(0)),
    values: List.filled(room, 0),
    groups: List.filled(room, u16(0)),
  }
}

fn Buffer.extend(edit self, keys: [u64], values: [Int], groups: [u16]) {
  end = @size + keys.size
  @keys[@size..end].copy_from(keys)
  @values[@size..end].copy_from(values)
  @groups[@size..end].copy_from(groups)
  @size = end
}

// Empties the buffer, by a counting sort.
fn Buffer.sort(edit self, group_count: Int) -> Run {
  size = replace(edit @size, 0)
  keys = @keys[..size]
  values = @values[..size]
  groups = @groups[..size]
  slot = encoding.fitting_all(keys, values)

  // `starts` holds each group's size, then its end, and then its start.
  var starts = List.filled(group_count + 1, 0), words = List.filled(size * slot.step(), u64(0))
  for number in groups { starts[number] += slot.step() }
  for number in 1..starts.size { starts[number] += starts[number - 1] }
  for at, number in reverse groups {
    start = starts[number] - slot.step()
    starts[number] = start
    slot.write(edit words, start, Cell { key: keys[at], value: values[at] })
  }

  Run { words, encoding: slot, starts }
}
