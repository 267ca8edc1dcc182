// Compares a built program's `apportion` and `divide` with the plain versions, on random tables of
// which some are large enough for queues and lanes. The arguments are the first seed and the number
// of cases.

import /tests/checks { check_enough, seeds_to_try }
import /tests/divisions { Kind }

fn check_variety(call: Str, kinds: [Kind]) {
  for kind in [Kind.refused, Kind.some_left_out, Kind.all_matched] {
    found = kinds.count(each => each == kind)
    check_enough(found, kinds.size / 25, "cases of {kind.name} for {call}")
  }
}

fn main() {
  seeds = seeds_to_try(300)
  cases = List.filled_by(seeds.size, n => (seeds[n], [20, 200, 200, 8000, 60_000][n % 5]))
  check_variety("divide", cases.map(((seed, cells)) => divisions.compare_divide(seed, cells)))
  check_variety("apportion", cases.map(((seed, cells)) => divisions.compare_apportion(seed, cells)))
}
