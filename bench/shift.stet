// Fills both kinds of table, of some number of bytes, from a clock that's years ahead, and then
// checks and times the shift that corrects them. It exits with 1 if any answer is unsafe or wrong.

import lastseen { ByteCount, FirstSeen, LastSeen }

const start = Moment.from_seconds(1_609_459_200)  // The start of 2021
const ahead = 26_663 * 24h + 5m

fn key_of(id: Int) -> [u8; 8] { u64(id).le_bytes() }

// The keys are spread over about a year.
fn time_of(id: Size) -> Moment { start + 5m * (id % 100_000) }

fn timed(label: Str, work: fn()) {
  began = Clock.monotonic()
  work()
  Console.print("{label}: {Clock.monotonic() - began}")
}

fn main() -> u8 {
  [argument] = Env.args() else return usage()
  number = argument.to_int() else return usage()
  size = ByteCount.of(number) else return usage()

  count = size / 8
  var first = FirstSeen.new(size), last = LastSeen.new(size, start + ahead)
  var true_start = LastSeen.new(size, start)
  for id in 0..count {
    first.report(key_of(id), time_of(id) + ahead)
    last.report(key_of(id), time_of(id) + ahead)
    true_start.report(key_of(id), time_of(id) + ahead)
  }

  timed("shift, of first times", () => first.shift(-ahead) catch e { panic("{e}") })
  timed("shift, of last times", () => last.shift(-ahead) catch e { panic("{e}") })
  timed("shift, of just reports", () => true_start.shift_reports(-ahead) catch e { panic("{e}") })

  newest = time_of(min(count, 100_000) - 1) + 5m - 1us
  var wrong = Int(last.start() != start or last.newest() != newest or first.newest() != newest)
  wrong += Int(true_start != last)
  for id in 0..count {
    at = time_of(id)
    wrong += Int(not (first.earliest(key_of(id)) is some(earliest) and earliest <= at))
    wrong += Int(not (last.latest(key_of(id)) is some(latest) and at <= latest <= newest))
  }

  Console.print("{wrong} wrong answers")
  if wrong == 0 { 0 } else { 1 }
}

fn usage() -> u8 {
  Log.line("give the table's size in bytes, which is at least 64")
  2
}
