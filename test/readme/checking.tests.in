// Tests the README's check before a merge.

import ./helpers { Tables, utc }

const today = utc("2027-01-01T00:00:00")
const yesterday = utc("2026-12-31T00:00:00")

fn told_at(times: [Moment], start: Moment = utc("2023-01-01T00:00:00")) -> Tables {
  var tables = Tables.new(1_000_000, start)
  for at in times { tables.report("logo.png", at) }
  tables
}

// Whether a table passes the check. One that does must be merged, and one that doesn't mustn't be.
fn last_passes(other: LastSeen) -> Bool {
  empty = LastSeen.new(1_000_000, lastseen.earliest_moment)
  var seen = copy empty
  merge_last(edit seen, other, used_since: yesterday, now: today) catch BrokenClock {
    expect seen == empty
    return false
  }

  expect seen == other
  true
}

fn first_passes(other: FirstSeen) -> Bool {
  var seen = FirstSeen.new(1_000_000)
  merge_first(edit seen, other, used_since: yesterday, now: today) catch BrokenClock {
    expect seen == FirstSeen.new(1_000_000)
    return false
  }

  expect seen == other
  true
}

fn both_pass(tables: Tables) -> Bool { first_passes(tables.first) and last_passes(tables.last) }

fn neither_passes(tables: Tables) -> Bool {
  not first_passes(tables.first) and not last_passes(tables.last)
}

test "a report from the future is refused" {
  expect both_pass(told_at([today]))

  at = each(today + 5m, utc("2027-01-02T00:00:00"))
  expect neither_passes(told_at([at])) and neither_passes(told_at([today, at]))
}

test "a start in the future is refused" {
  expect last_passes(told_at([today], start: today).last)
  expect not last_passes(told_at([today], start: today + 1us).last)
}

test "a table from a clock that's a year behind is refused, until it's shifted" {
  var tables = told_at([utc("2025-12-31T12:01:00")])
  expect neither_passes(tables)

  tables.shift(365 * day)
  expect both_pass(tables)
}

test "a table needs a report since the moment from which its server is known to have been used" {
  expect neither_passes(told_at([]))
  expect neither_passes(told_at([utc("2026-12-30T23:59:00")]))
  expect both_pass(told_at([yesterday]))
}

test "the check misses a clock that was behind by less than the margin, or for only a while" {
  expect both_pass(told_at([today - 23h]))
  expect both_pass(told_at([Moment.epoch(), today]))
}

// How many seconds before today a server was used, and how many its clock is behind.
data Usage { ages: List<u32>, behind: u32 }

fn Usage.uses(self) -> List<Moment> { @ages.map(age => today - 1s * age) }

test "no slow clock that passes makes a key look idler by more than the margin and a step" (
  usage: Usage,
) {
  margin = today - yesterday
  other = told_at(usage.uses().map(at => at - 1s * usage.behind), lastseen.earliest_moment)
  expect first_passes(other.first) == last_passes(other.last)
  if not last_passes(other.last) { return }

  for at in usage.uses() { expect not other.last.is_idle_since("logo.png", at - margin - 5m) }
}

test "a right clock passes, if its server was used since that moment" (usage: Usage, age: u32) {
  expect both_pass(told_at(usage.uses() + [today - 1s * (age % 86_401)]))
}
