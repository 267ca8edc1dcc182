// Runs long sessions through a built program, some with tables that are large enough for queues,
// groups and lanes. The arguments are the first seed and the number of sessions.

import /tests/sessions { Event }

data TooFew { event: Text }

fn main() {
  first = Env.args().get(0)?.to_int() else 0
  count = Env.args().get(1)?.to_int() else 1200
  seen =
    List.filled_by(count, n => sessions.run(u64(first + n), if n % 40 == 0 { 40_000 } else { 300 }))
  for event in Event.all {
    found = seen.count(events => events.has(event))
    Console.print("{found} sessions with {event.name}")
    if found < count / 50 { fail TooFew { event: event.name } }
  }
}
