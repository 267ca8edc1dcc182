import sim
import sparsetable { Join, Memory, Table, contract, contract_in_order }
import ./helpers { scattered, table_of }

const word = 8
const slot = 2 * word

fn ones(dimension: Str, count: Int) -> Table {
  var table = Table.new([dimension])
  for n in 0..count { table.add(["{n}"], 1) }
  table
}

test "the record agrees with a count by hand" {
  ten = ones("a", 10)
  order = [Join { left: 0, right: 1 }, Join { left: 4, right: 2 }, Join { left: 5, right: 3 }]
  answer = contract_in_order([ten, ones("b", 5), ten, ones("b", 5)], [], order)

  // The index has one group of 5 rows, and its start and end. The 50 sums grow from 32
  // slots to 64 and then 128, and the result has a word for each.
  expect answer.steps[0].index_bytes == 5 * slot + 2 * word
  expect answer.steps[0].result_bytes == 50 * word
  expect answer.steps[0].peak_bytes == (5 + 64 + 128) * slot + (2 + 50) * word

  // Those are held while 10 factors are indexed by 4 bits, and 8 slots are made for the 5 sums.
  expect answer.steps[1].peak_bytes == 8 * slot + (50 + 16 + 5) * word

  // By now the 50 products have been freed.
  expect answer.steps[2].peak_bytes == 4 * slot + (5 + 8 + 1) * word
  expect answer.memory == Memory {
    input_bytes: (16 + 8 + 16 + 8) * word,
    peak_bytes: answer.steps[0].peak_bytes,
    result_bytes: 4 * slot,
  }
}

test "carries count toward the peak, even if they cancel" {
  most = Int.max_value()
  small = table_of("side", ["in 1", "out -1"])
  huge = table_of("side", ["in {most}", "out {most}"])
  factors = table_of("side", ["in 8", "out -8"])
  expect contract([huge, factors], []).memory.peak_bytes
    == contract([huge, small], []).memory.peak_bytes + 4 * slot
}

// Maps grow by doubling, so all that a join ever allocates is less than twice its peak. The inputs
// are larger than that, so copying one would show too.
test "the peak is close to what the heap was asked for" {
  set_time_limit(120s)
  left = scattered([("i", 40), ("j", 40), ("k", 40)], 35_000, seed: 1)
  right = scattered([("j", 40), ("k", 40), ("l", 40)], 2000, seed: 2)
  var peak = 0
  allocated =
    sim.bytes_allocated(() => { peak = contract([left, right], ["i", "l"]).memory.peak_bytes })
  expect peak <= allocated < 2 * peak < left.bytes()
}
