// Checks reports and queries. The files in tests/ have a topic each, and share helpers.tests.

import ./tests/helpers { Tables, day, latest_moment, new_year_2026 }

test "a recent key is bounded to five minutes, whatever order its reports came in" {
  var seen = LastSeen.new(1024, earliest_moment)
  for minutes in [7, 21, 2] { seen.report("heron", new_year_2026 + 1m * minutes) }
  expect seen.latest("heron") == new_year_2026 + 25m - 1us
  expect seen.is_idle_since("heron", new_year_2026 + 25m)
  expect not seen.is_idle_since("heron", new_year_2026 + 21m)
}

test "a key that was never reported is idle" {
  var seen = LastSeen.new(1024, earliest_moment)
  seen.report("heron", new_year_2026)
  expect seen.latest("otter") is none and seen.is_idle_since("otter", new_year_2026 - 1000 * day)
}

test "a key isn't idle since the very moment that it was seen" (key: List<u8>, at: Moment) {
  var seen = LastSeen.new(64, earliest_moment)
  seen.report(key, at)
  expect not seen.is_idle_since(key, at)
}

test "an idle key comes to look idle, while its neighbor stays busy" {
  var seen = LastSeen.new(64, earliest_moment)
  seen.report("heron", new_year_2026)
  for step in 0..=180 * 24 * 12 { seen.report("otter", new_year_2026 + 5m * step) }
  expect seen.is_idle_since("heron", new_year_2026 + 15 * day)
  expect not seen.is_idle_since("heron", new_year_2026)
  expect seen.latest("otter") == new_year_2026 + 180 * day + 5m - 1us
}

test "a report from a broken clock only blurs the keys in its own block" {
  var seen = LastSeen.new(64 * 1000, earliest_moment)
  for id in 0..1000 { seen.report("key {id}", new_year_2026) }
  seen.report("broken", new_year_2026 + 8000 * 365 * day)

  ids = List.filled_by(1000, id => id)
  expect ids.all(id => not seen.is_idle_since("key {id}", new_year_2026))
  expect ids.count(id => not seen.is_idle_since("key {id}", new_year_2026 + 5m)) <= 5
}

test "the size is rounded down to whole blocks" {
  expect LastSeen.new(64, earliest_moment).size_in_bytes() == 64
    and LastSeen.new(1000, earliest_moment).size_in_bytes() == 960
}

test "a key's first time moves back when an older report arrives late" {
  var seen = FirstSeen.new(1024)
  expect seen.earliest("heron") is none

  for minutes in [21, 7, 33] { seen.report("heron", new_year_2026 + 1m * minutes) }
  expect seen.earliest("heron") == new_year_2026 + 5m
  expect seen.earliest("otter") is none
}

test "a first time doesn't creep back while its key stays busy" {
  var seen = FirstSeen.new(64)
  for step in 0..=180 * 24 * 12 { seen.report("heron", new_year_2026 + 5m * step) }
  expect seen.earliest("heron") is some(first) and new_year_2026 - 15 * day < first <= new_year_2026
}

test "one block can hold both ends of time" {
  var tables = Tables.new(64)
  for at in each([earliest_moment, latest_moment], [latest_moment, earliest_moment]) {
    tables.report("", at)
  }

  expect tables.first.earliest("") == earliest_moment and tables.last.latest("") == latest_moment
}
