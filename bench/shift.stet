// Fills both kinds of table, of some number of bytes, from a clock that's years ahead, and then
// checks and times the shift that corrects them. It exits with 1 if any answer is unsafe or wrong.

import lastseen { FirstSeen, LastSeen }
import ./harness { key_of, start, time_in_year, timed }

const ahead = 26_663 * 24h + 5m

fn main() -> u8 {
  size = harness.size_argument() else return harness.usage()

  count = size / 8
  var first = FirstSeen.new(size), last = LastSeen.new(size, start + ahead)
  var true_start = LastSeen.new(size, start)
  for id in 0..count {
    first.report(key_of(id), time_in_year(id) + ahead)
    last.report(key_of(id), time_in_year(id) + ahead)
    true_start.report(key_of(id), time_in_year(id) + ahead)
  }

  timed("shift, of first times", () => first.shift(-ahead) catch e { panic("{e}") })
  timed("shift, of last times", () => last.shift(-ahead) catch e { panic("{e}") })
  timed("shift, of just reports", () => true_start.shift_reports(-ahead) catch e { panic("{e}") })

  newest = time_in_year(min(count, 100_000) - 1) + 5m - 1us
  var wrong = Int(last.start() != start or last.newest() != newest or first.newest() != newest)
  wrong += Int(true_start != last)
  for id in 0..count {
    at = time_in_year(id)
    wrong += Int(not (first.earliest(key_of(id)) is some(earliest) and earliest <= at))
    wrong += Int(not (last.latest(key_of(id)) is some(latest) and at <= latest <= newest))
  }

  Console.print("{wrong} wrong answers")
  if wrong == 0 { 0 } else { 1 }
}
