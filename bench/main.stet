// Reports some number of keys over five years, and then checks and times a query for every one.
// It exits with 1 if any answer is unsafe or a newest time is wrong, or if too few idle keys or
// new ones are found.

import lastseen { FirstSeen, LastSeen, Report }
import ./harness { key_of, start, timed }

const day = 24h
const period = 5 * 365 * day

// A tenth of the keys are seen after this, and each table has 8 bytes for each of those.
const cutoff = start + period - period / 10

// Likewise, a tenth are seen before this, and the rest count as new.
const opening = start + period / 10

const batch_size = 1000

type KeyCount = Int where batch_size <= it and it % batch_size == 0

// Keys are seen in the order of their ids. That's the slowest case, since nearly every report then
// advances its block's reference.
fn time_of(id: Int, count: KeyCount) -> Moment { start + period / count * id }

fn count_argument() -> KeyCount? { KeyCount.of(try harness.number_argument()) }

fn main() -> u8 {
  count =
    count_argument() else return harness.usage("the number of keys, as a multiple of {batch_size}")

  size = count / 10 * 8
  var last = LastSeen.new(size, start), first = FirstSeen.new(size)
  Console.print("{count.with_commas()} keys, in tables of {size.with_commas()} bytes")

  timed("report_all", count, () => {
    for base in 0..count by batch_size {
      keys = List.filled_by(batch_size, i => key_of(base + i))
      last.report_all(List.filled_by(batch_size, i => {
        Report { key: keys[i], at: time_of(base + i, count) }
      }))
    }
  })

  timed("report", count, () => {
    for id in 0..count { first.report(key_of(id), time_of(id, count)) }
  })

  var unsafe = 0, idle = 0, found = 0
  timed("latest", count, () => {
    for id in 0..count {
      at = time_of(id, count)
      latest = last.latest(key_of(id))
      if not (latest is some(bound) and bound >= at) { unsafe += 1 }
      idle += Int(at < cutoff)
      found += Int(latest is some(bound) and bound < cutoff)
    }
  })

  var new = 0, found_new = 0
  timed("earliest", count, () => {
    for id in 0..count {
      at = time_of(id, count)
      earliest = first.earliest(key_of(id))
      if not (earliest is some(bound) and bound <= at) { unsafe += 1 }
      new += Int(at >= opening)
      found_new += Int(earliest is some(bound) and bound >= opening)
    }
  })

  var merged = LastSeen.new(size, start)
  timed("save, load and merge", count, () => {
    merged.merge(LastSeen.from_bytes(last.to_bytes())) catch e { panic("{e}") }
  })

  var is_newest_right = false
  timed("newest, of both", count, () => {
    expected = time_of(count - 1, count).round_down(5m) + 5m - 1us
    is_newest_right = merged.newest() == expected and first.newest() == expected
  })

  Console.print(
    "{unsafe} unsafe answers, and {found.with_commas()} of {idle.with_commas()} idle keys found"
  )
  Console.print("{found_new.with_commas()} of {new.with_commas()} new keys found")

  // Fewer new keys are found, about 86%. The opening is years old, so the 77 days after it are
  // rounded back past it, and those days' keys hide others too.
  found_enough = found * 100 >= idle * 93 and found_new * 100 >= new * 85
  if unsafe == 0 and is_newest_right and found_enough and merged == last { 0 } else { 1 }
}
