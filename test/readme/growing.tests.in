// Tests the README's nightly job.

const began = Moment.from_seconds(1_767_225_600)  // The start of 2026

// How the table was after a night's job.
data Night { size: Int, share: Int }

// Runs the job on a table of 8,192 bytes and 5,000 active keys. Night 0 is the table's start.
fn nights_with(largest_size: Int) -> List<Night> {
  var server = Server { seen: LastSeen.new(8192, began), wait_until: began }, nights = List<Night>()
  for night in 0..=800 {
    now = began + day * night
    if night > 0 {
      for id in 0..5000 { server.seen.report("file {id}", now) }
    }

    server.grow_if_needed(now, largest_size)
    share = server.seen.hidden_share(now - 180 * day)
    nights.push(Night { size: server.seen.size_in_bytes(), share })
  }

  nights
}

fn grows_once_on_night_180(nights: [Night], size: Int) -> Bool {
  nights[..180].all(night => night.size == 8192) and nights[180..].all(night => night.size == size)
}

test "with room to spare, a table that hides 73% grows to eight times its size" {
  nights = nights_with(largest_size: 1_000_000_000)
  expect nights[180].share / 10_000 == 73
  expect grows_once_on_night_180(nights, 65_536)
}

test "a table that has no room for eight times its size grows to four times" {
  nights = nights_with(largest_size: 50_000)
  expect grows_once_on_night_180(nights, 32_768)
  expect nights[400..].all(night => night.share == 68_266)
}
