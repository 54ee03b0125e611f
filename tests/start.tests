// Checks that a LastSeen says nothing about the time before it began.

import lastseen { FirstSeen, LastSeen, Report, earliest_moment }
import ./helpers { day, latest_moment, new_year_2024, utc }

const christmas = utc("2026-12-25T00:00:00")
const july = utc("2026-07-05T00:00:00")

test "a table that's a week old calls no key idle for 180 days" {
  now = christmas + 7 * day
  var seen = LastSeen.new(1_000_000, christmas)

  // Each key was last used in the past 180 days, but the table only heard of the last week's uses.
  ids = List.filled_by(100_000, id => id)
  for id in ids {
    at = now - 180 * day / ids.size * id
    if at >= christmas { seen.report("key {id}", at) }
  }

  expect ids.count(id => seen.is_idle_since("key {id}", now - 180 * day)) == 0
}

// All that a server saw, including what came before it began to record.
data History { start: Moment, sightings: List<(u8, Moment)> }

fn History.table(self, size: lastseen.ByteCount = 64) -> LastSeen {
  var seen = LastSeen.new(size, @start)
  for (key, at) in @sightings {
    if at >= @start { seen.report([key], at) }
  }

  seen
}

test "no key is idle since any server saw it, recorded or not" (
  ours: History,
  others: List<History>,
) {
  var seen = ours.table()
  for other in others { seen.merge(LastSeen.from_bytes(other.table().to_bytes())) }

  for history in [ours] + others {
    for (key, at) in history.sightings {
      expect not seen.is_idle_since([key], at)
      expect seen.latest([key]) is some(latest) and latest >= at
    }
  }
}

test "no key is idle since any server saw it, when their tables differ in size" (
  ours: History,
  others: List<(History, u8)>,
) {
  var seen = ours.table(64 * 3)
  for (other, blocks) in others { seen.merge_any_size(other.table(64 * (1 + Int(blocks) % 8))) }

  for history in [ours] + others.map(((other, _)) => other) {
    for (key, at) in history.sightings { expect not seen.is_idle_since([key], at) }
  }
}

test "a start is exact, and no report, save or load changes it" (start: Moment, at: Moment) {
  var seen = LastSeen.new(64, start)
  seen.report("heron", at)
  seen.report_all([Report { key: "otter", at }])
  expect seen.start() == start

  loaded = LastSeen.from_bytes(seen.to_bytes())
  expect loaded.start() == start and loaded == seen
  expect FirstSeen.from_bytes(seen.to_bytes()) fails :wrong_kind
}

test "with no reports, a key is idle since the start and no earlier, even inside a step" {
  start = christmas + each(0s, 150s)
  seen = LastSeen.new(1_000_000, start)
  expect seen.start() == start and seen.newest() is none
  expect not seen.is_idle_since("budget.xls", july)
  expect not seen.is_idle_since("budget.xls", start - 1us)
  expect seen.is_idle_since("budget.xls", start)
  expect seen.latest("budget.xls") == start - 1us
}

test "a report from before the start leaves its key's last time just before the start" {
  var told = LastSeen.new(1_000_000, christmas)
  told.report("old.txt", utc("2025-03-01T00:00:00"))
  told.report("logo.png", utc("2026-12-30T12:01:00"))

  seen = each(told, LastSeen.from_bytes(told.to_bytes()))
  expect seen == told and seen.start() == christmas
  expect seen.latest("old.txt") == utc("2026-12-24T23:59:59.999999")
  expect not seen.is_idle_since("old.txt", july)
  expect seen.latest("logo.png") == utc("2026-12-30T12:04:59.999999")
  expect seen.newest() == seen.latest("logo.png")
}

fn with_old_key() -> LastSeen {
  var east = LastSeen.new(1_000_000, new_year_2024)
  east.report("old.txt", utc("2025-03-01T00:00:00"))
  east
}

test "a merge gives the later start, whichever table has it" {
  var east = with_old_key(), west = LastSeen.new(1_000_000, christmas)
  expect east.is_idle_since("old.txt", july)

  east.merge(west)
  west.merge(with_old_key())
  expect east == west and east.start() == christmas
  expect not east.is_idle_since("old.txt", july)
}

test "a merge that fails leaves the start alone" {
  var east = with_old_key()
  expect east.merge(LastSeen.new(1_000_000, christmas, seed: 1)) fails :different_seeds
  expect east.merge(LastSeen.new(64, christmas)) fails :different_sizes
  expect east == with_old_key() and east.start() == new_year_2024
}

test "a table can start at either end of time" {
  whole = LastSeen.new(1_000_000, earliest_moment)
  expect whole.latest("heron") is none and whole.is_idle_since("heron", earliest_moment)
  expect LastSeen.new(64, earliest_moment + 1us).latest("heron") == earliest_moment

  last = LastSeen.new(1_000_000, latest_moment)
  expect last.is_idle_since("heron", latest_moment)
    and not last.is_idle_since("heron", latest_moment - 1us)
}
