// Times a piece of work, for the benchmarks and for the scripts in test/.

import io

// Returns what the work returned, and how long it took.
pub fn measure<T: Owned, E>(work: fn() -> T fails E) -> (T, Duration) fails E {
  start = Clock.monotonic()
  outcome = work()
  (outcome, Clock.monotonic() - start)
}

// Times go to standard error, so that standard output is the same on every run.
pub fn print_time(job: Str, time: Duration) {
  ms = time.float_seconds() * 1000.0
  io.print_error("{job.pad_end(44)}{ms.to_fixed(1).pad_start(8)} ms")
}

// Does the work, and prints how long it took.
pub fn timed<T: Owned, E>(job: Str, work: fn() -> T fails E) -> T fails E {
  (outcome, time) = measure(work)
  print_time(job, time)
  outcome
}
