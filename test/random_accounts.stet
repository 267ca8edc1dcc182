// Compares a built program with the plain version, on random accounts that are large enough for
// queues, groups and lanes. The arguments are the first seed and the number of cases.

import /tests/checks { check_enough, seeds_to_try }
import /tests/plain_by_joins { Kind }

fn main() {
  seeds = seeds_to_try(60)
  kinds = List.filled_by(seeds.size, n => plain_by_joins.compare(seeds[n], [8000, 100_000][n % 2]))
  for kind in [Kind.figures, Kind.overflow] {
    check_enough(kinds.count(each => each == kind), seeds.size / 20, "cases of {kind.name}")
  }
}
