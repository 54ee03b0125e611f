// Tests the README's check before a merge.

import time

const today = utc("2027-01-01T00:00:00")
const yesterday = utc("2026-12-31T00:00:00")
const began = utc("2023-01-01T00:00:00")

fn utc(text: Str) -> Moment { time.parse("{text}Z") else panic("it's a time") }

fn told_at(times: [Moment], start: Moment = began) -> LastSeen {
  var last = LastSeen.new(1_000_000, start)
  for at in times { last.report("logo.png", at) }
  last
}

// Whether a table passes the check. One that does must be merged, and one that doesn't mustn't be.
fn last_passes(other: LastSeen) -> Bool {
  empty = LastSeen.new(1_000_000, lastseen.earliest_moment)
  var seen = copy empty
  merge_last(edit seen, other, today) catch BrokenClock {
    expect seen == empty
    return false
  }

  expect seen == other
  true
}

test "a report from the future is refused" {
  expect last_passes(told_at([today]))
  expect not last_passes(told_at([today, each(today + 5m, utc("2027-01-02T00:00:00"))]))
}

test "a start in the future is refused" {
  expect last_passes(told_at([today], start: today))
  expect not last_passes(told_at([today], start: today + 1us))
}

test "a table from a clock that's a year behind is refused" {
  expect not last_passes(told_at([utc("2025-12-31T12:01:00")]))
}

// A server whose uses were some seconds before today, and whose clock is some seconds behind.
data Server { ages: List<u32>, behind: u32 }

fn Server.uses(self) -> List<Moment> { @ages.map(age => today - 1s * age) }

test "no slow clock that passes makes a key look idler by more than the margin and a step" (
  server: Server,
) {
  margin = today - yesterday
  other = told_at(server.uses().map(at => at - 1s * server.behind), lastseen.earliest_moment)
  if not last_passes(other) { return }

  for at in server.uses() { expect not other.is_idle_since("logo.png", at - margin - 5m) }
}
