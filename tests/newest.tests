// Checks the newest time, which shows a broken clock before its table is merged.

import lastseen { FirstSeen, earliest_moment }
import ./helpers { Tables, latest_moment, utc }

test "a FirstSeen's newest time covers a report that no first time shows, and merged ones" {
  var good = FirstSeen.new(1_000_000), broken = FirstSeen.new(1_000_000)
  expect good.newest() is none

  good.report("logo.png", utc("2026-12-30T12:01:00"))
  good.report("logo.png", utc("2020-01-01T00:00:00"))
  expect good.newest() == utc("2026-12-30T12:04:59.999999")

  broken.report("logo.png", utc("2097-01-01T00:00:00"))
  expect broken.newest() == utc("2097-01-01T00:04:59.999999")

  good.merge(broken)
  expect good.newest() == utc("2097-01-01T00:04:59.999999")
  expect FirstSeen.from_bytes(good.to_bytes()).newest() == good.newest()
}

test "a report at either end of time gives a newest time" {
  var tables = Tables.new(1_000_000, Moment.epoch())
  tables.report("logo.png", earliest_moment)
  step_end = earliest_moment + 3_423_487us  // The earliest Moment's step began before it.
  expect tables.first.newest() == step_end and tables.last.newest() == step_end

  tables.report("logo.png", latest_moment)
  expect tables.first.newest() == latest_moment and tables.last.newest() == latest_moment
}
