// Checks that work outside a test, where there's no `expect`, as in the scripts in test/.

import /bench/timing

// `seed` is that of the random case, if it was one.
pub data Wrong { what: Text, seed: u64? = none }

pub fn check(holds: Bool, what: Str, seed: u64? = none) {
  if not holds { fail Wrong { what, seed } }
}

// Returns what the work returned.
pub fn within_a_second<T: Owned, E>(job: Str, work: fn() -> T fails E) -> T fails E | Wrong {
  (outcome, time) = timing.measure(work)
  check(time < 1s, "the time to {job}")
  outcome
}

// Random cases show little unless enough of them turn out each way.
pub fn check_enough(found: Int, least: Int, kind: Str) {
  Console.print("{found} {kind}")
  check(found >= least, "too few {kind}")
}

// Returns a random script's seeds. Its arguments may give the first, and how many there are.
pub fn seeds_to_try(usual_count: Int) -> List<u64> {
  first = Env.args().get(0)?.to_int() else 0
  count = Env.args().get(1)?.to_int() else usual_count
  List.filled_by(count, n => u64(first + n))
}
