// Compares a built program with the plain version, on random accounts that are large enough for
// queues, groups and lanes. The arguments are the first seed and the number of cases.

import /tests/comparison { Kind }

data TooFew { kind: Text }

fn main() {
  first = Env.args().get(0)?.to_int() else 0
  count = Env.args().get(1)?.to_int() else 60
  kinds = List.filled_by(count, n => comparison.compare(u64(first + n), [8000, 100_000][n % 2]))
  for kind in [Kind.figures, Kind.overflow] {
    found = kinds.count(each => each == kind)
    Console.print("{found} cases of {kind.name}")
    if found < count / 20 { fail TooFew { kind: kind.name } }
  }
}
