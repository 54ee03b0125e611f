// What the test files share. It uses only what a user can call, since the scripts in test/ copy it
// into other projects.

import lastseen { ByteCount, FirstSeen, LastSeen, earliest_moment }
import time

pub const day = 24h

pub const latest_moment = Moment.checked_from_micros(1 << 59) else panic("it's in range")
pub const new_year_2024 = utc("2024-01-01T00:00:00")
pub const new_year_2026 = utc("2026-01-01T00:00:00")

pub fn utc(text: Str) -> Moment { time.parse("{text}Z") else panic("it's a time") }

// A table of each kind. Each method does the same to both.
pub data Tables { first: FirstSeen, last: LastSeen }

pub fn Tables.new(size: ByteCount, start: Moment = earliest_moment, seed: u64 = 0) -> Tables {
  Tables { first: FirstSeen.new(size, seed), last: LastSeen.new(size, start, seed) }
}

pub fn Tables.report(edit self, key: [u8], at: Moment) {
  @first.report(key, at)
  @last.report(key, at)
}

pub fn Tables.resized(self, size: ByteCount) -> Tables {
  Tables { first: @first.resized(size), last: @last.resized(size) }
}

// This and the next two stop at the first table that fails, so test a failure on each by itself.
pub fn Tables.merge(edit self, other: Tables) {
  @first.merge(other.first)
  @last.merge(other.last)
}

pub fn Tables.merge_any_size(edit self, other: Tables) {
  @first.merge_any_size(other.first)
  @last.merge_any_size(other.last)
}

pub fn Tables.shift(edit self, offset: Duration) {
  @first.shift(offset)
  @last.shift(offset)
}

pub fn Tables.saved_and_loaded(self) -> Tables {
  Tables {
    first: FirstSeen.from_bytes(@first.to_bytes()),
    last: LastSeen.from_bytes(@last.to_bytes()),
  }
}

// Returns the tables of a server that has seen a new key and an old one, as they'd be if its clock
// had been this far ahead.
pub fn east_tables(size: ByteCount = 1_000_000, ahead: Duration = 0s) -> Tables {
  var east = Tables.new(size, new_year_2024 + ahead)
  east.report("logo.png", utc("2026-12-30T12:01:00") + ahead)
  east.report("old.txt", utc("2025-03-01T00:00:00") + ahead)
  east
}
