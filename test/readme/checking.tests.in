// Tests the README's check before a merge.

import time

const today = utc("2027-01-01T00:00:00")
const yesterday = utc("2026-12-31T00:00:00")
const began = utc("2023-01-01T00:00:00")

fn utc(text: Str) -> Moment { time.parse("{text}Z") else panic("it's a time") }

data Tables { first: FirstSeen, last: LastSeen }

fn told_at(times: [Moment], start: Moment = began) -> Tables {
  var first = FirstSeen.new(1_000_000), last = LastSeen.new(1_000_000, start)
  for at in times {
    first.report("logo.png", at)
    last.report("logo.png", at)
  }

  Tables { first, last }
}

// Whether a table passes the check. One that does must be merged, and one that doesn't mustn't be.
fn last_passes(other: LastSeen) -> Bool {
  empty = LastSeen.new(1_000_000, lastseen.earliest_moment)
  var seen = copy empty
  merge_last(edit seen, other, used_since: yesterday, now: today) catch BrokenClock {
    expect seen == empty
    return false
  }

  expect seen == other
  true
}

fn first_passes(other: FirstSeen) -> Bool {
  var seen = FirstSeen.new(1_000_000)
  merge_first(edit seen, other, used_since: yesterday, now: today) catch BrokenClock {
    expect seen == FirstSeen.new(1_000_000)
    return false
  }

  expect seen == other
  true
}

fn Tables.both_pass(self) -> Bool { first_passes(@first) and last_passes(@last) }

fn Tables.neither_passes(self) -> Bool { not first_passes(@first) and not last_passes(@last) }

test "a report from the future is refused" {
  expect told_at([today]).both_pass()

  at = each(today + 5m, utc("2027-01-02T00:00:00"))
  expect told_at([at]).neither_passes() and told_at([today, at]).neither_passes()
}

test "a start in the future is refused" {
  expect last_passes(told_at([today], start: today).last)
  expect not last_passes(told_at([today], start: today + 1us).last)
}

test "a table from a clock that's a year behind is refused, until it's shifted" {
  var tables = told_at([utc("2025-12-31T12:01:00")])
  expect tables.neither_passes()

  tables.first.shift(365 * day)
  tables.last.shift(365 * day)
  expect tables.both_pass()
}

test "a table needs a report since the moment from which its server is known to have been used" {
  expect told_at([]).neither_passes()
  expect told_at([utc("2026-12-30T23:59:00")]).neither_passes()
  expect told_at([yesterday]).both_pass()
}

test "the check misses a clock that was behind by less than the margin, or for only a while" {
  expect told_at([today - 23h]).both_pass()
  expect told_at([Moment.epoch(), today]).both_pass()
}

// A server whose uses were some seconds before today, and whose clock is some seconds behind.
data Server { ages: List<u32>, behind: u32 }

fn Server.uses(self) -> List<Moment> { @ages.map(age => today - 1s * age) }

test "no slow clock that passes makes a key look idler by more than the margin and a step" (
  server: Server,
) {
  margin = today - yesterday
  other = told_at(server.uses().map(at => at - 1s * server.behind), lastseen.earliest_moment)
  expect first_passes(other.first) == last_passes(other.last)
  if not last_passes(other.last) { return }

  for at in server.uses() { expect not other.last.is_idle_since("logo.png", at - margin - 5m) }
}

test "a right clock passes, if its server was used since that moment" (server: Server, age: u32) {
  expect told_at(server.uses() + [today - 1s * (age % 86_401)]).both_pass()
}
