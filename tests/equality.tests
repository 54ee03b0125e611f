// Checks that `==` tells tables apart, since the other tests rely on it.

import lastseen { FirstSeen, LastSeen, earliest_moment }
import ./helpers { Tables, new_year_2026, utc }

test "tables that differ in size, seed or contents aren't equal" {
  var tables = Tables.new(64)
  tables.report("heron", new_year_2026)
  expect tables.first != FirstSeen.new(64) and tables.last != LastSeen.new(64, earliest_moment)

  (size, seed) = each((128, u64(0)), (64, u64(1)))
  expect FirstSeen.new(size, seed) != FirstSeen.new(64)
  expect LastSeen.new(size, earliest_moment, seed) != LastSeen.new(64, earliest_moment)
}

test "tables that differ only in their starts aren't equal" {
  start = utc("2026-12-25T00:00:00")
  expect LastSeen.new(1_000_000, start + each(1us, 150s)) != LastSeen.new(1_000_000, start)
}
