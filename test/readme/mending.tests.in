// Tests the README's rule for a table that has missed some reports.

import local/lastseen { LastSeen, Report }
import time

// The README gives no steps, so a server just loads its save and carries on.
fn mend(edit _seen: LastSeen, _lost: [Report]?, _whole_since: Moment) {}

const resumed = utc("2026-12-23T00:00:00")
const july = utc("2026-07-05T00:00:00")

fn utc(text: Str) -> Moment { time.parse("{text}Z") else panic("it's a time") }

// Returns a table that was saved the day before logo.png's only use.
fn after_a_crash() -> LastSeen {
  var seen = LastSeen.new(1_000_000, utc("2024-01-01T00:00:00"))
  seen.report("a.txt", utc("2026-12-21T00:00:00"))
  LastSeen.from_bytes(seen.to_bytes())
}

test "if lost reports can't be replayed, no key is idle since before recording resumed" {
  var seen = after_a_crash()
  expect seen.is_idle_since("logo.png", july)

  mend(edit seen, none, resumed)
  for key in ["logo.png", "a.txt"] {
    expect not seen.is_idle_since(key, july) and seen.is_idle_since(key, resumed)
    expect seen.latest(key) == utc("2026-12-22T23:59:59.999999")
  }

  expect seen.start() == resumed
}
