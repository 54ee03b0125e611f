// Checks copies of a table at other sizes. model.tests has the rules that hold for any two sizes.

import lastseen { ByteCount }
import ./helpers { Tables, day, east_tables, new_year_2024, new_year_2026, utc }

test "a copy at a size that rounds down to the table's own is equal" {
  east = east_tables(1_000_000)
  expect east.resized(1_000_063) == east
}

test "a larger copy has the table's start and times, and can be saved" {
  (size, rounded) = each((4_000_000, 4_000_000), (1_500_000, 1_499_968))
  larger = east_tables(1_000_000).resized(size)
  Tables { first, last } = larger
  expect first.size_in_bytes() == rounded and last.size_in_bytes() == rounded
  expect last.start() == utc("2024-01-01T00:00:00")
  expect last.latest("logo.png") == utc("2026-12-30T12:04:59.999999")
  expect last.newest() == utc("2026-12-30T12:04:59.999999") and first.newest() == last.newest()
  expect last.latest("old.txt") == utc("2025-03-01T00:04:59.999999")
  expect larger.saved_and_loaded() == larger
}

test "a copy has the table's seed" {
  expect Tables.new(128, new_year_2024, seed: 7).resized(320)
    == Tables.new(320, new_year_2024, seed: 7)
}

test "a copy at a size that divides the table's equals one that always had that size" {
  size = each(200_000, 64)
  expect east_tables(1_000_000).resized(size) == east_tables(size)
}

test "shrinking coarsens an old time that comes to share a block with a new one" {
  tiny = east_tables(1_000_000).resized(64)
  expect tiny.first.earliest("old.txt") == utc("2025-02-19T16:00:00")
  expect tiny.last.latest("old.txt") == utc("2025-04-17T13:19:59.999999")
}

test "a table that grew, took a report and shrank again equals one that never grew" {
  var east = east_tables(1_000_000), grown = east.resized(3_000_000)
  east.report("new.txt", utc("2027-01-01T00:00:00"))
  grown.report("new.txt", utc("2027-01-01T00:00:00"))
  expect grown.resized(1_000_000) == east
}

fn with_a_key_a_day(size: ByteCount) -> Tables {
  var tables = Tables.new(size, new_year_2024)
  for id in 0..20 { tables.report("k{id}", new_year_2026 + day * id) }

  tables
}

test "a copy at an unrelated size is what going through a common multiple gives" {
  tables = with_a_key_a_day(192)
  expect tables.resized(320) == tables.resized(960).resized(320)
}

// The least common multiple of these sizes is 64 TB.
test "a large table can grow by one block" {
  grown = with_a_key_a_day(64_000_000).last.resized(64_000_064)
  expect grown.latest("k19") == utc("2026-01-20T00:04:59.999999")
}
