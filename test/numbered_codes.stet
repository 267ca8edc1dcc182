// Times numbered codes against others of about their length and count, in a built program.

import sparsetable { Table, contract }
import /tests/checks { Wrong, check }

// Each is a prefix, a number of so many digits, and a suffix.
data Codes { prefix: Text, digits: Int, suffix: Text, count: Int }

data Times { loading: Duration = forever, matching: Duration = forever }

// The gate's scripts run side by side, so a time is the best of a few.
const tries = 3

// Loads 1 for each code and contracts the table with itself, and keeps the times if they're better.
fn Times.improve(edit self, codes: Codes) {
  start = Clock.monotonic()
  var table = Table.new(["firm"])
  for n in 0..codes.count {
    table.add(["{codes.prefix}{n.zero_pad(codes.digits)}{codes.suffix}"], 1)
  }

  loaded = Clock.monotonic()
  squares = contract([table, table], ["firm"]).table
  @matching = min(@matching, Clock.monotonic() - loaded)
  @loading = min(@loading, loaded - start)

  var ones = 0
  squares.each((_, value) => { ones += Int(value == 1) })
  check(ones == codes.count and squares.size() == codes.count, "the figures")
}

fn compare(codes: Codes, others: Codes) {
  var times = Times {}, usual = Times {}
  for _ in 0..tries {
    usual.improve(others)
    times.improve(codes)
    if times.loading <= usual.loading * 3 and times.matching <= usual.matching * 3 { return }
  }

  fail Wrong { what: "{codes} took {times}, against {usual}" }
}

fn main() {
  few = Codes { prefix: "FR", digits: 6, suffix: "-sales", count: 780_000 }
  compare(Codes { ..few, suffix: "-retail" }, few)
  compare(Codes { ..few, prefix: "NL", suffix: "-2025Q1" }, few)

  many = Codes { prefix: "F", digits: 7, suffix: "-sales", count: 3_000_000 }
  compare(Codes { ..many, suffix: "-retail" }, many)
}
