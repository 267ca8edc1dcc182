// Runs long sessions through a built program, some with tables that are large enough for queues,
// groups and lanes. The arguments are the first seed and the number of sessions.

import /tests/checks { check_enough, seeds_to_try }
import /tests/sessions { Event }

fn main() {
  seeds = seeds_to_try(1200)
  seen =
    List.filled_by(seeds.size, n => sessions.run(seeds[n], if n % 40 == 0 { 40_000 } else { 300 }))
  for event in Event.all {
    found = seen.count(events => events.has(event))
    check_enough(found, seeds.size / 50, "sessions with {event.name}")
  }
}
