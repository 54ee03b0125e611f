// Checks the hidden share, which shows when a table needs to grow.

import lastseen { FirstSeen, LastSeen, Report, earliest_moment }
import ./helpers { Tables, latest_moment, new_year_2024, new_year_2026, utc }

test "an empty LastSeen hides every key before its start, and none from then on" {
  start = new_year_2024 + each(0s, 150s)
  seen = LastSeen.new(64, start)
  expect seen.hidden_share(start) == 0 and seen.hidden_share(start - 1us) == 1_000_000
}

fn last_with_logo(size: lastseen.ByteCount) -> LastSeen {
  var seen = LastSeen.new(size, new_year_2024)
  seen.report("logo.png", utc("2026-12-30T12:01:00"))
  seen
}

test "one report hides one place until its step ends, and each copy of it once grown" {
  (seen, share) = each(
    (last_with_logo(64), 20),
    (last_with_logo(64).resized(6400), 20),
    (last_with_logo(6400), 1),
  )

  expect seen.hidden_share(utc("2026-12-30T12:04:59.999999")) == share
  expect seen.hidden_share(utc("2026-12-30T12:05:00")) == 0
}

test "a FirstSeen hides a place from just after its report's step begins" {
  var seen = FirstSeen.new(64)
  seen.report("logo.png", utc("2026-12-30T12:01:00"))
  expect seen.hidden_share(utc("2026-12-30T12:00:00")) == 0
  expect seen.hidden_share(utc("2026-12-30T12:00:00.000001")) == 20
}

test "a shift moves the moments at which a share changes" {
  var tables = Tables.new(64, new_year_2024)
  tables.report("logo.png", utc("2026-12-30T12:01:00"))
  tables.shift(1h)

  expect tables.last.hidden_share(utc("2026-12-30T13:04:59.999999")) == 20
  expect tables.last.hidden_share(utc("2026-12-30T13:05:00")) == 0
  expect tables.last.hidden_share(utc("2024-01-01T00:59:59.999999")) == 1_000_000
  expect tables.last.hidden_share(utc("2024-01-01T01:00:00")) == 20
  expect tables.first.hidden_share(utc("2026-12-30T13:00:00")) == 0
  expect tables.first.hidden_share(utc("2026-12-30T13:00:00.000001")) == 20
}

test "a share can be asked for at either end of time" {
  var first = FirstSeen.new(64), last = LastSeen.new(64, earliest_moment)
  expect first.hidden_share(latest_moment) == 0 and last.hidden_share(earliest_moment) == 0

  first.report("logo.png", earliest_moment)
  last.report("logo.png", earliest_moment)
  expect first.hidden_share(earliest_moment) == 0 and last.hidden_share(earliest_moment) == 20
  expect first.hidden_share(earliest_moment + 1us) == 20 and last.hidden_share(latest_moment) == 0

  last.report("logo.png", latest_moment)
  expect first.hidden_share(latest_moment) == 20 and last.hidden_share(latest_moment) == 20
}

test "after reports from the future, far more idle keys are missed than the share says" {
  (busy_at, share, missed) =
    each((utc("2027-01-01T00:00:00"), 3802, 42), (utc("2028-01-01T00:00:00"), 6099, 9579))

  idle = List.filled_by(10_000, id => "idle{id}")
  var seen = LastSeen.new(1_000_000, new_year_2024)
  seen.report_all(all_at(idle, utc("2026-06-15T00:00:00")))
  for id in 0..50_000 { seen.report("busy{id}", busy_at) }

  july = utc("2026-07-05T00:00:00")
  expect seen.hidden_share(july) == share
  expect idle.count(key => not seen.is_idle_since(key, july)) == missed
}

fn keys(prefix: Str, count: Size) -> List<Text> { List.filled_by(count, id => "{prefix}/{id}") }

fn all_at(names: [Text], at: Moment) -> List<Report> { names.map(key => Report { key, at }) }

test "a grown LastSeen recovers once its older reports have aged" {
  hot = keys("hot", 80_000)
  var small = LastSeen.new(160_000, new_year_2024)
  small.report_all(all_at(hot, new_year_2026))
  var grown = small.resized(640_000)
  expect small.hidden_share(new_year_2026) == 616_490
    and grown.hidden_share(new_year_2026) == 616_490

  small.report_all(all_at(hot, utc("2026-12-30T00:00:00")))
  grown.report_all(all_at(hot, utc("2026-12-30T00:00:00")))
  july = utc("2026-07-05T00:00:00")
  expect small.hidden_share(july) == 616_490 and grown.hidden_share(july) == 41_777

  cold = keys("cold", 100_000)
  expect cold.count(key => small.is_idle_since(key, july)) == 38_361
  expect cold.count(key => grown.is_idle_since(key, july)) == 95_828
}

test "a grown FirstSeen never recovers" {
  hot = keys("hot", 80_000)
  var small = FirstSeen.new(160_000)
  small.report_all(all_at(hot, new_year_2026))
  var grown = small.resized(640_000)

  small.report_all(all_at(hot, utc("2026-12-30T00:00:00")))
  grown.report_all(all_at(hot, utc("2026-12-30T00:00:00")))
  july = utc("2026-07-05T00:00:00")
  expect small.hidden_share(july) == 616_490 and grown.hidden_share(july) == 616_490
}

// 80,000 keys are active, in a table that has this many bytes for each.
fn last_with_bytes_per_key(bytes: Size) -> LastSeen {
  var seen = LastSeen.new(80_000 * bytes, new_year_2024)
  seen.report_all(all_at(keys("hot", 80_000), new_year_2024))
  seen
}

fn percent_hidden(seen: LastSeen) -> Int { (seen.hidden_share(new_year_2024) + 5000) / 10_000 }

test "the README's shares are those of tables that are 2, 4 and 8 times too small" {
  (bytes, percent) = each((8, 4), (4, 21), (2, 62), (1, 95))
  expect percent_hidden(last_with_bytes_per_key(bytes)) == percent
}

test "growing by one block takes the share from 4% to 21%" {
  seen = last_with_bytes_per_key(8)
  expect percent_hidden(seen) == 4 and percent_hidden(seen.resized(seen.size_in_bytes() + 64)) == 21
}
