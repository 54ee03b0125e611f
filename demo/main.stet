// A cleanup job. For years, two servers have each noted when files are opened. The job merges their
// tables, which differ in size, to find the files that are over 180 days old, and that nobody has
// opened in that time.

import lastseen { ByteCount, FirstSeen, LastSeen }
import time

const day = 24h
const now = Moment.from_seconds(1_798_761_600)  // The start of 2027
const cutoff = now - 180 * day

data File { name: Str, made: Moment }
data Visit { file: Str, days_ago: Int }

type Server { first: FirstSeen, last: LastSeen }

// The server has noted every visit since `start`.
fn server_with(size: ByteCount, start: Moment, visits: [Visit]) -> Server {
  var server = Server { first: FirstSeen.new(size), last: LastSeen.new(size, start) }
  for visit in visits {
    at = now - day * visit.days_ago
    server.first.report(visit.file, at)
    server.last.report(visit.file, at)
  }

  server
}

fn Server.can_delete(self, file: File) -> Bool {
  // Whatever the tables hold, a file that was made or opened since the cutoff is kept. So is every
  // file, if the record doesn't go back that far.
  claim if result { file.made < cutoff and not @last.allows(file.name, cutoff) }
  claim if result { @last.start() <= cutoff }

  // The tables can't tell a new file from an old one. A file that was never reported may look idle,
  // and may even have a time, from others that share its cells.
  file.made < cutoff and @last.is_idle_since(file.name, cutoff)
}

fn date_of(moment: Moment) -> Text { time.format(moment).first_bytes(10) }

fn main() {
  var east = server_with(4096, now - 1200 * day, [
    Visit { file: "budget.xls", days_ago: 400 },
    Visit { file: "logo.png", days_ago: 300 },
    Visit { file: "budget.xls", days_ago: 900 },
  ])

  west = server_with(1024, now - 1000 * day, [Visit { file: "logo.png", days_ago: 2 }])

  // Merge every server's table before asking. By itself, east's would call the logo idle.
  east.first.merge_any_size(west.first)
  east.last.merge_any_size(west.last)

  files = [
    File { name: "budget.xls", made: now - 900 * day },
    File { name: "logo.png", made: now - 300 * day },
    File { name: "new.txt", made: now - 1m },
  ]

  for file in files {
    verdict = if east.can_delete(file) { "delete" } else { "keep" }

    // A first time only speaks of what was reported. Here that's every visit, since both servers
    // started before any of these files was made.
    if east.first.earliest(file.name) is some(from) and east.last.latest(file.name) is some(to) {
      Console.print("{verdict} {file.name}: only opened from {date_of(from)} to {date_of(to)}")
    } else {
      Console.print("{verdict} {file.name}: never reported")
    }
  }
}
