// Checks the correction of a table whose clock was out.

import lastseen { FirstSeen, LastSeen, UnevenOffset, earliest_moment }
import ./helpers { Tables, day, east_tables, latest_moment, new_year_2024, utc }

test "a table that was eight hours ahead becomes the one that a right clock would have made" {
  var east = east_tables(ahead: 8h)
  expect east.last.start() == utc("2024-01-01T08:00:00")
  east.shift(-8h)

  right = east_tables()
  expect east == right

  Tables { first, last } = east
  expect first.to_bytes() == right.first.to_bytes() and last.to_bytes() == right.last.to_bytes()
  expect last.latest("logo.png") == utc("2026-12-30T12:04:59.999999")
  expect last.newest() == utc("2026-12-30T12:04:59.999999")
  expect last.latest("notes.txt") == utc("2023-12-31T23:59:59.999999")
  expect first.earliest("logo.png") == utc("2026-12-30T12:00:00")
}

test "times in a block's newest 80 minutes move exactly, there and back" {
  var tables = Tables.new(64, new_year_2024)
  for (key, at) in [("a", "12:01"), ("b", "12:31"), ("c", "13:16")] {
    tables.report(key, utc("2026-12-30T{at}:00"))
  }

  was = copy tables
  tables.shift(5h + 30m)
  for (key, from, to) in [
    ("a", "17:30", "17:34"),
    ("b", "18:00", "18:04"),
    ("c", "18:45", "18:49"),
  ] {
    expect tables.first.earliest(key) == utc("2026-12-30T{from}:00")
    expect tables.last.latest(key) == utc("2026-12-30T{to}:59.999999")
  }

  expect tables.last.start() == utc("2024-01-01T05:30:00")

  tables.shift(-5h - 30m)
  expect tables == was
}

test "an older time is rounded again by each shift, so shifting back doesn't undo one" {
  was = east_tables(64)
  expect was.first.earliest("old.txt") == utc("2025-02-19T16:00:00")
  expect was.last.latest("old.txt") == utc("2025-04-17T13:19:59.999999")

  var east = copy was
  east.shift(8h)
  expect east.first.earliest("old.txt") == utc("2025-02-19T16:00:00")
  expect east.last.latest("old.txt") == utc("2025-06-13T10:39:59.999999")

  east.shift(-8h)
  expect east.first.earliest("old.txt") == utc("2024-12-24T18:40:00")
  expect east.last.latest("old.txt") == utc("2025-06-13T10:39:59.999999")

  expect east.first.earliest("logo.png") == was.first.earliest("logo.png")
  expect east.last.latest("logo.png") == was.last.latest("logo.png")
  expect east.last.start() == was.last.start()
  expect east.first.newest() == was.first.newest() and east.last.newest() == was.last.newest()
}

test "an offset that isn't a whole number of steps fails, and changes nothing" {
  offset = each(7m, -1us, 5m + 1us)
  var east = east_tables()
  expect east.first.shift(offset) fails UnevenOffset {}
  expect east.last.shift(offset) fails UnevenOffset {}
  expect east == east_tables()
}

test "a refused shift says why" {
  expect "{UnevenOffset {}}" == "a table can only be shifted by a whole number of five-minute steps"
}

test "shifting by zero changes nothing" {
  var east = east_tables()
  east.shift(0s)
  expect east == east_tables()
}

test "a table that was years ahead can be merged once it's shifted" {
  var west = LastSeen.new(1_000_000, utc("2099-06-01T00:00:00")), seen = east_tables().last
  west.report("new.txt", utc("2099-12-31T08:00:00"))
  west.shift(-26_663 * day)
  seen.merge(west)

  expect seen.start() == utc("2026-06-01T00:00:00")
  expect seen.latest("new.txt") == utc("2026-12-31T08:04:59.999999")
  expect seen.newest() == utc("2026-12-31T08:04:59.999999")
  expect seen.latest("logo.png") == utc("2026-12-30T12:04:59.999999")
}

test "an empty table stays empty, and a start at the earliest moment stays there" {
  offset = each(day, -day)
  var tables = Tables.new(64, earliest_moment)
  tables.shift(offset)
  expect tables == Tables.new(64, earliest_moment)
  expect tables.last.newest() is none and tables.last.latest("logo.png") is none
}

test "a time that would pass an end of time becomes that end" {
  var first = FirstSeen.new(64), last = LastSeen.new(64, earliest_moment)
  last.report("logo.png", latest_moment - 1h)
  last.shift(day)
  expect last.latest("logo.png") == latest_moment and last.newest() == latest_moment

  first.report("logo.png", earliest_moment + 1h)
  first.shift(-day)
  expect first.earliest("logo.png") == earliest_moment
}

test "a start that would pass an end of time becomes that end" {
  var early = LastSeen.new(64, earliest_moment + 1h), late = LastSeen.new(64, latest_moment - 1h)
  early.shift(-day)
  late.shift(day)
  expect early.start() == earliest_moment and late.start() == latest_moment
}

fn told_at(at: Moment) -> Tables {
  var tables = Tables.new(64, earliest_moment)
  tables.report("logo.png", at)
  tables
}

test "a report that's shifted past an end of time counts as made there" {
  longest = 5m * 3_843_071_682  // No whole number of steps is a longer Duration.
  (at, offset, end) = each(
    (earliest_moment + 1h, -day, earliest_moment),
    (latest_moment - 1h, day, latest_moment),
    (Moment.epoch(), -longest, earliest_moment),
    (Moment.epoch(), longest, latest_moment),
  )

  var tables = told_at(at)
  tables.shift(offset)
  expect tables == told_at(end)
}

test "any error is safely corrected by rounding up for a LastSeen and down for a FirstSeen" (
  micros: i32,
  late_by: u32,
) {
  offset = each(1us * micros, -7m, 7m)
  start = new_year_2024
  at = start + 1us * late_by
  var first = FirstSeen.new(64), last = LastSeen.new(64, start - offset)
  first.report("logo.png", at - offset)
  last.report("logo.png", at - offset)

  last.shift(offset.round_up(5m))
  first.shift(offset.round_down(5m))
  expect start <= last.start() < start + 5m
  expect last.latest("logo.png") is some(latest) and at <= latest < at + 10m
  expect first.earliest("logo.png") is some(earliest) and at - 10m < earliest <= at
}

expect (-7m).round_up(5m) == -5m and (-7m).round_down(5m) == -10m

// Returns a table that was given its true start, whatever its reports' clock said.
fn with_true_start(at: Str) -> LastSeen {
  var seen = LastSeen.new(1_000_000, utc("2026-12-01T00:00:00"))
  seen.report("logo.png", utc(at))
  seen
}

test "reports that were ten years behind are corrected, and a true start stays" {
  var seen = with_true_start("2017-01-01T12:01:00")
  seen.shift_reports(3650 * day)

  right = with_true_start("2026-12-30T12:01:00")
  expect seen.start() == right.start()
  expect seen == right and seen.to_bytes() == right.to_bytes()
  expect seen.latest("logo.png") == utc("2026-12-30T12:04:59.999999")
}

test "once reports from 2099 are corrected, no key is idle since before a true start" {
  var seen = with_true_start("2099-12-30T12:01:00")
  seen.shift_reports(-26_663 * day)

  expect not seen.is_idle_since("notes.txt", utc("2026-11-30T23:59:59.999999"))
  expect seen.is_idle_since("notes.txt", utc("2026-12-01T00:00:00"))
  expect seen == with_true_start("2026-12-30T12:01:00")
}

test "reports can be shifted to before the start, and back again" {
  var seen = with_true_start("2026-12-30T12:01:00")
  seen.shift_reports(-60 * day)
  expect seen.start() == utc("2026-12-01T00:00:00")
  expect seen.newest() == utc("2026-10-31T12:04:59.999999")
  expect seen.latest("logo.png") == utc("2026-11-30T23:59:59.999999")

  seen.shift_reports(60 * day)
  expect seen.latest("logo.png") == utc("2026-12-30T12:04:59.999999")
}

test "a shift that isn't asked to leave the start still moves it" {
  var seen = with_true_start("2017-01-01T12:01:00")
  seen.shift(3650 * day)
  expect seen.start() == utc("2036-11-28T00:00:00")
}

test "shifting just the reports changes nothing if it fails, or is by zero" {
  var seen = with_true_start("2099-12-30T12:01:00")
  seen.shift_reports(-26_663 * day)

  expect seen.shift_reports(each(7m, -7m)) fails UnevenOffset {}
  expect seen == with_true_start("2026-12-30T12:01:00")
  seen.shift_reports(0s)
  expect seen == with_true_start("2026-12-30T12:01:00")
}
