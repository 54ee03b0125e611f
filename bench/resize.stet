// Fills a table of some number of bytes, and then checks and times its hidden share, its copies at
// other sizes and merges across sizes. It exits with 1 if any answer is unsafe or wrong.

import lastseen { ByteCount, LastSeen }

const start = Moment.from_seconds(1_609_459_200)  // The start of 2021

fn key_of(id: Int) -> [u8; 8] { u64(id).le_bytes() }

// The keys are spread over about a year.
fn time_of(id: Size) -> Moment { start + 5m * (id % 100_000) }

fn timed(label: Str, work: fn()) {
  began = Clock.monotonic()
  work()
  Console.print("{label}: {Clock.monotonic() - began}")
}

fn main() -> u8 {
  [argument] = Env.args() else return usage()
  number = argument.to_int() else return usage()
  size = ByteCount.of(number) else return usage()

  count = size / 8
  var seen = LastSeen.new(size, start), wrong = 0, share = 0
  for id in 0..count { seen.report(key_of(id), time_of(id)) }

  var same = LastSeen.new(size, start)
  timed("merge", () => same.merge(seen) catch e { panic("{e}") })
  timed("hidden_share", () => { share = seen.hidden_share(start) })

  for new_size in [size + 64, 2 * size, max(size / 3, 64), 64] {
    var resized = LastSeen.new(64, start), merged = LastSeen.new(new_size, start)
    timed("resized to {new_size.with_commas()}", () => { resized = seen.resized(new_size) })
    timed("merge_any_size", () => merged.merge_any_size(seen) catch e { panic("{e}") })

    new_share = resized.hidden_share(start)
    Console.print("the hidden share went from {share} to {new_share}")
    wrong += Int(merged != resized or new_share < share or resized.newest() != seen.newest())
    for id in 0..count by 7 { wrong += Int(resized.is_idle_since(key_of(id), time_of(id))) }
  }

  Console.print("{wrong} wrong answers")
  if wrong == 0 { 0 } else { 1 }
}

fn usage() -> u8 {
  Log.line("give the table's size in bytes, which is at least 64")
  2
}
