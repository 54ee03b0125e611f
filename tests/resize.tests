// Checks copies of a table at other sizes, and merges across sizes. model.tests has the rules that
// hold for any two sizes.

import lastseen { ByteCount, FirstSeen, LastSeen }
import time

const day = 24h

fn utc(text: Str) -> Moment { time.parse("{text}Z") else panic("it's a time") }

// A table of each kind, with the same reports.
data Server { first: FirstSeen, last: LastSeen }

fn Server.new(size: ByteCount, start: Str = "2024-01-01T00:00:00", seed: u64 = 0) -> Server {
  Server { first: FirstSeen.new(size, seed), last: LastSeen.new(size, utc(start), seed) }
}

fn Server.report(edit self, key: Str, at: Moment) {
  @first.report(key, at)
  @last.report(key, at)
}

fn Server.resized(self, size: ByteCount) -> Server {
  Server { first: @first.resized(size), last: @last.resized(size) }
}

fn east_at(size: ByteCount) -> Server {
  var east = Server.new(size)
  east.report("logo.png", utc("2026-12-30T12:01:00"))
  east.report("old.txt", utc("2025-03-01T00:00:00"))
  east
}

test "a copy at a size that rounds down to the table's own is equal" {
  east = east_at(1_000_000)
  expect east.resized(1_000_063) == east
}

test "a larger copy has the table's start and times, and can be saved" {
  (size, rounded) = each((4_000_000, 4_000_000), (1_500_000, 1_499_968))
  Server { first, last } = east_at(1_000_000).resized(size)
  expect first.size_in_bytes() == rounded and last.size_in_bytes() == rounded
  expect last.start() == utc("2024-01-01T00:00:00")
  expect last.latest("logo.png") == utc("2026-12-30T12:04:59.999999")
  expect last.newest() == utc("2026-12-30T12:04:59.999999") and first.newest() == last.newest()
  expect last.latest("old.txt") == utc("2025-03-01T00:04:59.999999")
  expect LastSeen.from_bytes(last.to_bytes()) == last
  expect FirstSeen.from_bytes(first.to_bytes()) == first
}

test "a copy has the table's seed" {
  expect Server.new(128, seed: 7).resized(320) == Server.new(320, seed: 7)
}

test "a copy at a size that divides the table's equals one that always had that size" {
  size = each(200_000, 64)
  expect east_at(1_000_000).resized(size) == east_at(size)
}

test "shrinking coarsens an old time that comes to share a block with a new one" {
  tiny = east_at(1_000_000).resized(64)
  expect tiny.first.earliest("old.txt") == utc("2025-02-19T16:00:00")
  expect tiny.last.latest("old.txt") == utc("2025-04-17T13:19:59.999999")
}

test "a table that grew, took a report and shrank again equals one that never grew" {
  var east = east_at(1_000_000), grown = east.resized(3_000_000)
  east.report("new.txt", utc("2027-01-01T00:00:00"))
  grown.report("new.txt", utc("2027-01-01T00:00:00"))
  expect grown.resized(1_000_000) == east
}

fn with_a_key_a_day(size: ByteCount) -> Server {
  var server = Server.new(size)
  for id in 0..20 {
    server.report("k{id}", utc("2026-01-01T00:00:00") + day * id)
  }

  server
}

test "a copy at an unrelated size is what going through a common multiple gives" {
  server = with_a_key_a_day(192)
  expect server.resized(320) == server.resized(960).resized(320)
}

// The least common multiple of these sizes is 64 TB.
test "a large table can grow by one block" {
  grown = with_a_key_a_day(64_000_000).last.resized(64_000_064)
  expect grown.latest("k19") == utc("2026-01-20T00:04:59.999999")
}

fn west_with(seed: u64) -> Server {
  var west = Server.new(300_000, "2026-06-01T00:00:00", seed)
  west.report("old.txt", utc("2026-12-31T08:00:00"))
  west
}

test "only a merge across sizes takes a table of another size" {
  var east = east_at(1_000_000), expected = east_at(1_000_000)
  west = west_with(seed: 0)
  expect east.first.merge(west.first) fails :different_sizes
  expect east.last.merge(west.last) fails :different_sizes

  east.first.merge_any_size(west.first)
  east.last.merge_any_size(west.last)
  expect east.last.size_in_bytes() == 1_000_000 and east.last.start() == utc("2026-06-01T00:00:00")
  expect east.last.latest("old.txt") == utc("2026-12-31T08:04:59.999999")
  expect east.last.newest() == utc("2026-12-31T08:04:59.999999")

  expected.first.merge(west.first.resized(1_000_000))
  expected.last.merge(west.last.resized(1_000_000))
  expect east == expected
}

test "a merge across sizes refuses another seed, and changes nothing" {
  size = each(1_000_000, 300_000)
  var east = east_at(size)
  west = west_with(seed: 1)
  expect east.first.merge_any_size(west.first) fails :different_seeds
  expect east.last.merge_any_size(west.last) fails :different_seeds
  expect east == east_at(size)
}
