// Fills a table of some number of bytes, and then checks and times its hidden share, its copies at
// other sizes and merges across sizes. It exits with 1 if any answer is unsafe or wrong.

import lastseen { LastSeen }
import ./harness { key_of, start, time_in_year, timed }

fn main() -> u8 {
  size = harness.size_argument() else return harness.usage()

  count = size / 8
  var seen = LastSeen.new(size, start), wrong = 0, share = 0
  for id in 0..count { seen.report(key_of(id), time_in_year(id)) }

  var same = LastSeen.new(size, start)
  timed("merge", () => same.merge(seen) catch e { panic("{e}") })
  timed("hidden_share", () => { share = seen.hidden_share(start) })

  for new_size in [size + 64, 2 * size, max(size / 3, 64), 64] {
    var resized = LastSeen.new(64, start), merged = LastSeen.new(new_size, start)
    timed("resized to {new_size.with_commas()}", () => { resized = seen.resized(new_size) })
    timed("merge_any_size", () => merged.merge_any_size(seen) catch e { panic("{e}") })

    new_share = resized.hidden_share(start)
    Console.print("the hidden share went from {share} to {new_share}")
    wrong += Int(merged != resized or new_share < share or resized.newest() != seen.newest())
    for id in 0..count by 7 {
      wrong += Int(resized.is_idle_since(key_of(id), time_in_year(id)))
    }
  }

  Console.print("{wrong} wrong answers")
  if wrong == 0 { 0 } else { 1 }
}
