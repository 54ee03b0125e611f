import codec
import ./tests/helpers { Tables, day, latest_moment, new_year_2026 }

test "a recent key is bounded to five minutes, whatever order its reports came in" {
  var seen = LastSeen.new(1024, earliest_moment)
  for minutes in [7, 21, 2] { seen.report("heron", new_year_2026 + 1m * minutes) }
  expect seen.latest("heron") == new_year_2026 + 25m - 1us
  expect seen.is_idle_since("heron", new_year_2026 + 25m)
  expect not seen.is_idle_since("heron", new_year_2026 + 21m)
}

test "a key that was never reported is idle" {
  var seen = LastSeen.new(1024, earliest_moment)
  seen.report("heron", new_year_2026)
  expect seen.latest("otter") is none and seen.is_idle_since("otter", new_year_2026 - 1000 * day)
}

test "a key isn't idle since the very moment that it was seen" (key: List<u8>, at: Moment) {
  var seen = LastSeen.new(64, earliest_moment)
  seen.report(key, at)
  expect not seen.is_idle_since(key, at)
}

test "an idle key comes to look idle, while its neighbor stays busy" {
  var seen = LastSeen.new(64, earliest_moment)
  seen.report("heron", new_year_2026)
  for step in 0..=180 * 24 * 12 { seen.report("otter", new_year_2026 + 5m * step) }
  expect seen.is_idle_since("heron", new_year_2026 + 15 * day)
  expect not seen.is_idle_since("heron", new_year_2026)
  expect seen.latest("otter") == new_year_2026 + 180 * day + 5m - 1us
}

test "a report from a broken clock only blurs the keys in its own block" {
  var seen = LastSeen.new(64 * 1000, earliest_moment)
  for id in 0..1000 { seen.report("key {id}", new_year_2026) }
  seen.report("broken", new_year_2026 + 8000 * 365 * day)

  ids = List.filled_by(1000, id => id)
  expect ids.all(id => not seen.is_idle_since("key {id}", new_year_2026))
  expect ids.count(id => not seen.is_idle_since("key {id}", new_year_2026 + 5m)) <= 5
}

test "the size is rounded down to whole blocks" {
  expect LastSeen.new(64, earliest_moment).size_in_bytes() == 64
    and LastSeen.new(1000, earliest_moment).size_in_bytes() == 960
}

test "a key's first time moves back when an older report arrives late" {
  var seen = FirstSeen.new(1024)
  expect seen.earliest("heron") is none

  for minutes in [21, 7, 33] { seen.report("heron", new_year_2026 + 1m * minutes) }
  expect seen.earliest("heron") == new_year_2026 + 5m
  expect seen.earliest("otter") is none
}

test "a first time doesn't creep back while its key stays busy" {
  var seen = FirstSeen.new(64)
  for step in 0..=180 * 24 * 12 { seen.report("heron", new_year_2026 + 5m * step) }
  expect seen.earliest("heron") is some(first) and new_year_2026 - 15 * day < first <= new_year_2026
}

test "one block can hold both ends of time" {
  var tables = Tables.new(64)
  for at in each([earliest_moment, latest_moment], [latest_moment, earliest_moment]) {
    tables.report("", at)
  }

  expect tables.first.earliest("") == earliest_moment and tables.last.latest("") == latest_moment
}

test "a merge keeps what either table saw" {
  var east = LastSeen.new(64, earliest_moment), west = LastSeen.new(64, earliest_moment)
  east.report("heron", new_year_2026)
  west.report("heron", new_year_2026 + 10m)
  west.report("otter", new_year_2026 - 10m)
  east.merge(west)
  expect east.latest("heron") == new_year_2026 + 15m - 1us
    and east.latest("otter") == new_year_2026 - 5m - 1us
}

test "tables that are laid out differently aren't merged" {
  var seen = FirstSeen.new(128), larger = FirstSeen.new(192), reseeded = FirstSeen.new(128, seed: 1)
  larger.report("heron", new_year_2026)
  reseeded.report("heron", new_year_2026)
  expect seen.merge(larger) fails :different_sizes
  expect seen.merge(reseeded) fails :different_seeds
  expect seen == FirstSeen.new(128)
}

test "a loaded table carries on where the saved one stopped" {
  var seen = FirstSeen.new(1024, seed: 7)
  seen.report("heron", new_year_2026)

  var loaded = FirstSeen.from_bytes(seen.to_bytes())
  seen.report("otter", new_year_2026 + day)
  loaded.report("otter", new_year_2026 + day)
  expect loaded == seen
  expect LastSeen.from_bytes(seen.to_bytes()) fails :wrong_kind
}

// If this fails, hashing or packing has changed, and users' saved tables would give unsafe answers.
test "a table saved by the first version still means the same" {
  hex = "83e449ceb7e9ecc0f8bba202f8121ba9583cffffffffffffffffffffffffffffffffffffffffffffffffffff"
    + "ffffffffffffffffffffffffffffffffffffffffffffffffffffffffffffffffffff00583c66ffff00ffffff"
    + "0cffffffffffffff00ffffff66ffffffffffffffffffffffffffff0cffffffffffff00ffffff0cffffffffff"
    + "ffffff00ffffffffff1bc0e25980074b22c887"

  var seen = LastSeen.new(128, earliest_moment, seed: 7)
  seen.report("heron", new_year_2026)
  seen.report("otter", new_year_2026 - 100 * day)
  seen.report("kingfisher", new_year_2026 - 1h)
  expect LastSeen.from_bytes(codec.from_hex(hex) else panic("it's hex")) == seen

  // Three keys barely test the choice of block, so this also pins the checksum of a fuller table.
  var fuller = LastSeen.new(64 * 13, earliest_moment)
  for id in 0..100 { fuller.report("key {id}", new_year_2026 + day * id) }
  expect codec.hex(fuller.to_bytes().last_items(4)) == "0a0b3c2c"
}
