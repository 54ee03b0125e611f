// Tests the README's nightly job.

import system { FakeLog }
import ./helpers { new_year_2026 }

with Log = FakeLog.new()

const table_start = new_year_2026

// How the table was after a night's job.
data Night { size: Int, share: Int, lines_logged: Int }

// Runs the job on a table of 8,192 bytes and 5,000 active keys. Night 0 is the table's start.
fn nights_with(largest_size: Int) -> List<Night> {
  var server = Server { seen: LastSeen.new(8192, table_start), wait_until: table_start }
  var nights = List<Night>()
  for night in 0..=800 {
    now = table_start + day * night
    if night > 0 {
      for id in 0..5000 { server.seen.report("file {id}", now) }
    }

    server.grow_if_needed(now, largest_size)
    share = server.seen.hidden_share(now - 180 * day)
    nights.push(Night { size: server.seen.size_in_bytes(), share, lines_logged: Log.lines.size })
  }

  nights
}

fn grows_once_on_night_180(nights: [Night], size: Int) -> Bool {
  nights[..180].all(night => night.size == 8192) and nights[180..].all(night => night.size == size)
}

test "with room to spare, a table that hides 73% grows to eight times its size" {
  nights = nights_with(largest_size: 1_000_000_000)
  expect nights[180].share / 10_000 == 73
  expect grows_once_on_night_180(nights, 65_536)
}

test "a table that has no room for eight times its size grows to four times" {
  nights = nights_with(largest_size: 50_000)
  expect grows_once_on_night_180(nights, 32_768)
  expect nights[400..].all(night => night.share == 68_266)
  expect Log.lines == []
}

test "a table that has just room for twice its size grows to that" {
  nights = nights_with(largest_size: 16_384)
  expect grows_once_on_night_180(nights, 16_384)

  // It's still too full once its old reports have aged.
  expect nights[390].lines_logged == 0 and nights[391].lines_logged == 1
}

test "if twice the size doesn't fit, the job says every night that the table can't grow" {
  nights = nights_with(largest_size: 16_383)
  expect nights.all(night => night.size == 8192)
  expect nights[179..182].map(night => night.lines_logged) == [0, 1, 2]
  expect Log.lines[0] == "the table hides 73%, and can't grow within 16383 bytes"
}

// From one block to eight, with from no keys to far too many.
type BlockCount = Int where 1 <= it <= 8
type KeyCount = Int where 0 <= it <= 400
type Limit = Int where 0 <= it <= 5000

test "a table that's too full grows as far as it needs and may, or else the job says so" (
  blocks: BlockCount,
  keys: KeyCount,
  limit: Limit,
) {
  was = 64 * blocks
  now = table_start + 180 * day
  var server = Server { seen: LastSeen.new(was, table_start), wait_until: table_start }
  for id in 0..keys { server.seen.report("file {id}", now) }
  share = server.seen.hidden_share(table_start)

  // Each multiple, and the share that it takes to need it.
  sizes = [(2, 100_000), (4, 210_000), (8, 620_000)]
    .filter(((multiple, over)) => share > over and was * multiple <= limit)
    .map(((multiple, _)) => was * multiple)

  server.grow_if_needed(now, limit)
  expect server.seen.size_in_bytes() == (sizes.max() else was)
  expect Log.lines.size == Int(share > 100_000 and sizes.is_empty())
}
