// Compares a built program's `apportion` and `divide` with the plain versions, on random tables of
// which some are large enough for queues and lanes. The arguments are the first seed and the number
// of cases.

import /tests/divisions { Kind }

data TooFew { kind: Text }

fn check_variety(call: Str, kinds: [Kind]) {
  for kind in [Kind.refused, Kind.some_left_out, Kind.all_matched] {
    found = kinds.count(each => each == kind)
    Console.print("{call}: {found} cases of {kind.name}")
    if found < kinds.size / 25 { fail TooFew { kind: kind.name } }
  }
}

fn main() {
  first = Env.args().get(0)?.to_int() else 0
  count = Env.args().get(1)?.to_int() else 300
  cases = List.filled_by(count, n => (u64(first + n), [20, 200, 200, 8000, 60_000][n % 5]))
  check_variety("divide", cases.map(((seed, cells)) => divisions.compare_divide(seed, cells)))
  check_variety("apportion", cases.map(((seed, cells)) => divisions.compare_apportion(seed, cells)))
}
