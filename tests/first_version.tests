// The files in golden/ were saved by the first version. If a test here fails, hashing or packing
// has changed, and users' saved tables would give unsafe answers. So never save those files again.

import codec
import lastseen { FirstSeen, LastSeen, earliest_moment }
import ./helpers { Tables, day, new_year_2026, utc }

const saved_first: [u8] = embed "golden/first_seen.bin"
const saved_last: [u8] = embed "golden/last_seen.bin"

const size = 64 * 13
const seed: u64 = 0xfedc_ba98_7654_3210
const key_count = 100

// The keys are paths of up to 1,400 bytes, with a common start.
fn key_of(id: Size) -> Text {
  "/srv/Archive/{"année 2025/Q4/".repeat(id % 93)}scan-{id}.pdf"
}

// Each key was seen twice. The times are from minutes to decades old, and on both sides of 1970.
fn times_of(id: Size) -> [Moment; 2] {
  [new_year_2026 - 32m * (id * id * id), new_year_2026 - 7m * (id * id)]
}

test "tables saved by the first version still bound every key that they saw" {
  first = FirstSeen.from_bytes(saved_first)
  last = LastSeen.from_bytes(saved_last)
  for id in 0..key_count {
    for at in times_of(id) {
      expect first.earliest(key_of(id)) is some(earliest) and earliest <= at
      expect not last.is_idle_since(key_of(id), at)
    }
  }
}

fn tables_from(start: Moment) -> Tables {
  var tables = Tables.new(size, start, seed)
  for id in 0..key_count {
    for at in times_of(id) { tables.report(key_of(id), at) }
  }

  tables
}

test "the same reports are still saved as the same bytes" {
  Tables { first, last } = tables_from(earliest_moment)
  expect first.to_bytes() == saved_first and last.to_bytes() == saved_last
  expect FirstSeen.from_bytes(saved_first) == first and LastSeen.from_bytes(saved_last) == last
}

test "a table saved by the first version still means the same" {
  hex = "83e449ceb7e9ecc0f8bba202f8121ba9583cffffffffffffffffffffffffffffffffffffffffffffffffffff"
    + "ffffffffffffffffffffffffffffffffffffffffffffffffffffffffffffffffffff00583c66ffff00ffffff"
    + "0cffffffffffffff00ffffff66ffffffffffffffffffffffffffff0cffffffffffff00ffffff0cffffffffff"
    + "ffffff00ffffffffff1bc0e25980074b22c887"

  var seen = LastSeen.new(128, earliest_moment, seed: 7)
  seen.report("heron", new_year_2026)
  seen.report("otter", new_year_2026 - 100 * day)
  seen.report("kingfisher", new_year_2026 - 1h)
  expect LastSeen.from_bytes(codec.from_hex(hex) else panic("it's hex")) == seen

  // Three keys barely test the choice of block, so this also pins the checksum of a fuller table.
  var fuller = LastSeen.new(64 * 13, earliest_moment)
  for id in 0..100 { fuller.report("key {id}", new_year_2026 + day * id) }
  expect codec.hex(fuller.to_bytes().last_items(4)) == "0a0b3c2c"
}

test "a LastSeen that the first version saved starts at the earliest Moment" {
  expect LastSeen.from_bytes(saved_last).start().micros() == -(1 << 59)
}

test "tables saved by the first version know their newest time" {
  expect LastSeen.from_bytes(saved_last).newest() == new_year_2026 + 5m - 1us
  expect FirstSeen.from_bytes(saved_first).newest() == new_year_2026 + 5m - 1us
}

test "an old saved table gets its true start from a merge with an empty one" {
  june = utc("2026-06-01T00:00:00")
  var last = LastSeen.from_bytes(saved_last)
  last.merge(LastSeen.new(last.size_in_bytes(), june, last.seed()))
  expect last.start() == june and last == tables_from(june).last
}

test "tables saved by the first version can be grown, and shrunk back to the same bytes" {
  first = FirstSeen.from_bytes(saved_first)
  last = LastSeen.from_bytes(saved_last)
  grown_first = first.resized(2496)
  grown_last = last.resized(2496)
  for id in 0..key_count {
    expect grown_first.earliest(key_of(id)) == first.earliest(key_of(id))
    expect grown_last.latest(key_of(id)) == last.latest(key_of(id))
  }

  expect grown_first.resized(832).to_bytes() == saved_first
  expect grown_last.resized(832).to_bytes() == saved_last
}

// A start goes between the first version's table and the checksum. These endings were worked out
// apart from this package. Users' tables have them too, so they may not change either.
test "a table with a start is still saved as the same bytes, and they still mean the same" {
  (micros, ending) = each(
    (1_798_156_950_000_001, "1e8151410a6a6306783e1950"),
    (0, "00274c91c4"),
    (1 - (1 << 59), "3ffeffffffffffff07603b4274"),
    (1 << 59, "1f0000000000000008c1f748e0"),
  )

  start = Moment.checked_from_micros(micros) else panic("it's in range")
  saved = concat([saved_last[..saved_last.size - 4], codec.from_hex(ending) else panic("it's hex")])
  last = tables_from(start).last
  expect last.to_bytes() == saved and LastSeen.from_bytes(saved) == last
  expect FirstSeen.from_bytes(saved) fails :wrong_kind
  for data in damaged_copies(saved) { expect LastSeen.from_bytes(data) fails :damaged }
}

test "neither kind of saved table loads as the other" {
  expect LastSeen.from_bytes(saved_first) fails :wrong_kind
  expect FirstSeen.from_bytes(saved_last) fails :wrong_kind
}

// Returns copies of some data with a byte added, with each byte inverted, and cut at each byte.
fn damaged_copies(data: [u8]) -> List<List<u8>> {
  var copies: List<List<u8>> = [concat([data, [0]])]
  for at in 0..data.size {
    var changed = copy data
    changed[at] = ~changed[at]
    copies.push(changed)
    copies.push(copy data[..at])
  }

  copies
}

test "neither kind of saved table loads once it's damaged" {
  for data in damaged_copies(saved_first) { expect FirstSeen.from_bytes(data) fails :damaged }
  for data in damaged_copies(saved_last) { expect LastSeen.from_bytes(data) fails :damaged }
}
