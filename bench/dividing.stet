// Times `apportion` and `divide` on tables of several shapes. The times go to standard error, and
// the answers' digests and memory records to standard output.

import random
import sparsetable { Divided, Problem, Table, apportion, divide }
import ./timing { timed }

fn run_job(name: Str, call: fn() -> Divided fails Problem) -> Table {
  Divided { table, left_out, memory } = timed(name, call)
  var digest = 0
  table.each((labels, value) => { digest +%= value *% labels.sum(label => Int(label.bytes[0])) })
  Console.print("{name}: {table.size()} and {left_out.size()} left out, {digest}, {memory}")
  table
}

// Has an amount from 1 to `most` in every cell. Each dimension comes with its number of labels.
fn full(dimensions: [(Str, Int)], most: Int) -> Table {
  var table = Table.new(dimensions.map(((name, _)) => name)), rng = random.new(u64(most))
  var count = 1
  for (_, label_count) in dimensions { count *= label_count }
  for n in 0..count {
    var rest = n, labels = List<Text>()
    for (_, label_count) in dimensions {
      labels.push("{rest % label_count}")
      rest /= label_count
    }

    table.add(labels.map(label => label[..]), rng.between(1, most))
  }

  table
}

fn main() {
  totals = full([("industry", 400), ("year", 25)], 1_000_000_000)
  jobs = full([("industry", 400), ("region", 200)], 10_000)
  parts = run_job("split 10,000 totals 200 ways", () => apportion(totals, jobs, ["region"]))
  _ = run_job("divide those parts by their totals", () => divide(parts, totals, 10_000))
  _ = run_job("divide them by themselves", () => divide(parts, parts, 100))

  others = full([("sex", 2), ("industry", 200)], 9)
  _ = run_job("split them in two, and leave half out", () => apportion(parts, others, ["sex"]))
  _ = run_job("sum them as weights", () => apportion(totals, parts, []))
  _ = run_job("split each by itself", () => apportion(parts, parts, []))

  one = full([], Int.max_value())
  _ = run_job(
    "split one total 2,000,000 ways",
    () => apportion(one, parts, parts.dimension_names()),
  )

  huge_totals = full([("industry", 400), ("year", 25)], Int.max_value())
  huge = full([("industry", 400), ("region", 200), ("sex", 8)], Int.max_value())
  _ = run_job("split with products of over 128 bits", () => apportion(huge_totals, huge, [
    "region",
  ]))

  firms = full([("firm", 1_000_000)], 1000)
  _ = run_job("split one total among a million labels", () => apportion(one, firms, ["firm"]))
}
