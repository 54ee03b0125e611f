// The package's promises over a whole life of a table, in terms of what a user calls. This file is
// only here for its proofs, and users can't import it.

part proved_sizes

import ./core/model { same_reports }
import ./core/overlap
import ./core/table
import ./core/ticks { is_whole_steps }
import ./lastseen { ByteCount, FirstSeen, LastSeen, Report, earliest_moment, moved_start }

// Everything that can change a table.
pub type Step<T> =
  | report(Report)
  | report_all([Report])
  | merge(T)
  | merge_any_size(T)
  | resize(ByteCount)
  | shift(Shift)
  | save_and_load

// A FirstSeen has no start, so for it, only the offset matters.
pub data Shift { offset: Duration, moves_start: Bool }

// Whatever the table held before and whatever happens to it afterward, the key's last time is never
// earlier than a report, and the key is never called idle since that report or any earlier moment.
// The report counts as made at the time that any shifts have moved it to.
pub fn last_is_never_early(edit seen: LastSeen, key: [u8], at: Moment, steps: [Step<LastSeen>]) {
  claim seen.latest(key) is some(latest) and latest >= time_after(at, steps)
  claim every since: Moment {
    if seen.is_idle_since(key, since) { time_after(at, steps) < since }
  }

  seen.report(key, at)
  for i, step in steps {
    // The cells themselves allow for it, and not just the start, which may stop at an end of time.
    invariant seen.table.allows(key, time_after(at, steps[..i]))

    spec was = seen.table
    match step {
      :report(other) => seen.report(other.key, other.at)
      :report_all(others) => seen.report_all(others)
      :merge(other) => seen.merge(other) catch _ {}
      :merge_any_size(other) => seen.merge_any_size(other) catch _ {}
      :resize(size) => seen = seen.resized(size)
      :shift(shift) if shift.moves_start => seen.shift(shift.offset) catch _ {}
      :shift(shift) => seen.shift_reports(shift.offset) catch _ {}
      :save_and_load => seen = LastSeen.from_bytes(seen.to_bytes())
    }

    prove seen.table.allows(key, time_after(at, steps[..i]) + offset_of(step)) by {
      if offset_of(step) != 0us {
        table.shifting_is_safe(seen.table, was, offset_of(step), key, time_after(at, steps[..i]))
      } else if seen.table.includes(was) {
        table.including_is_safe(seen.table, was)
      }
    }
  }
}

// Returns the time that a report counts as made at, after the shifts among these steps.
spec fn time_after<T>(at: Moment, steps: [Step<T>]) -> Moment {
  last = steps.last() else return at
  time_after(at, steps[..steps.size - 1]) + offset_of(last)
}

// Returns how far a step moves times, which is not at all unless it's a shift that succeeds.
spec fn offset_of<T>(step: Step<T>) -> Duration {
  if step is :shift(shift) and is_whole_steps(shift.offset) { shift.offset } else { 0us }
}

// A table can't know what was seen before it began. So whatever it holds and whatever happens to
// it, no key is called idle since before its start, or that of any table that was merged into it.
// Each of those starts moves with the shifts that come after it, except those that leave the start.
pub fn never_idle_before_start(edit seen: LastSeen, steps: [Step<LastSeen>]) {
  claim every key: [u8], since: Moment {
    if seen.is_idle_since(key, since) {
      since >= start_after((old seen).start(), steps, 0) and merges_start_by(old seen, steps, since)
    }
  }

  for i, step in steps {
    invariant seen.size_in_bytes() == size_after((old seen).size_in_bytes(), steps[..i])
      and seen.seed() == (old seen).seed()

    // Only a shift moves the start back, and it's no earlier than any that has been merged in.
    invariant seen.start() >= start_after((old seen).start(), steps[..i], 0)
      and merges_start_by(old seen, steps[..i], seen.start())

    match step {
      :report(other) => seen.report(other.key, other.at)
      :report_all(others) => seen.report_all(others)
      :merge(other) => seen.merge(other) catch _ {}
      :merge_any_size(other) => seen.merge_any_size(other) catch _ {}
      :resize(size) => seen = seen.resized(size)
      :shift(shift) if shift.moves_start => seen.shift(shift.offset) catch _ {}
      :shift(shift) => seen.shift_reports(shift.offset) catch _ {}
      :save_and_load => seen = LastSeen.from_bytes(seen.to_bytes())
    }
  }
}

// Whether each table that these steps can merge into `seen` starts at or before a moment.
spec fn merges_start_by(seen: LastSeen, steps: [Step<LastSeen>], moment: Moment) -> Bool {
  every i, step in steps {
    match step {
      :merge(other) => start_after(other.start(), steps, i + 1) <= moment
        or other.seed() != seen.seed()
        or other.size_in_bytes() != size_after(seen.size_in_bytes(), steps[..i])
      :merge_any_size(other) =>
        start_after(other.start(), steps, i + 1) <= moment or other.seed() != seen.seed()
      else => true
    }
  }
}

// Returns where a start is after the steps from one position on.
spec fn start_after(start: Moment, steps: [Step<LastSeen>], from: Int) -> Moment {
  if steps.size <= max(from, 0) { return start }
  before = start_after(start, steps[..steps.size - 1], from)
  last = steps[steps.size - 1]
  if last is :shift(shift) and shift.moves_start {
    moved_start(before, offset_of(last))
  } else {
    before
  }
}

spec fn size_after(size: Int, steps: [Step<LastSeen>]) -> Int {
  last = steps.last() else return size
  if last is :resize(bytes) { bytes / 64 * 64 } else { size_after(size, steps[..steps.size - 1]) }
}

// The two ways to shift a LastSeen differ only in its start.
pub fn shifts_differ_only_in_start(seen: LastSeen, offset: Duration) -> (LastSeen, LastSeen) {
  proved require is_whole_steps(offset)
  claim succeeds and result.0.table == result.1.table

  var moved = seen, kept = seen
  moved.shift(offset)
  kept.shift_reports(offset)
  (moved, kept)
}

// A key's first time is never later than a report, whatever happens afterward.
pub fn first_is_never_late(edit seen: FirstSeen, key: [u8], at: Moment, steps: [Step<FirstSeen>]) {
  claim seen.earliest(key) is some(earliest) and earliest <= time_after(at, steps)

  seen.report(key, at)
  for i, step in steps {
    invariant seen.allows(key, time_after(at, steps[..i]))

    match step {
      :report(other) => seen.report(other.key, other.at)
      :report_all(others) => seen.report_all(others)
      :merge(other) => seen.merge(other) catch _ {}
      :merge_any_size(other) => seen.merge_any_size(other) catch _ {}
      :resize(size) => seen = seen.resized(size)
      :shift(shift) => seen.shift(shift.offset) catch _ {}
      :save_and_load => seen = FirstSeen.from_bytes(seen.to_bytes())
    }
  }
}

// One table gets some reports one at a time. The same reports, in any order and with any repeats,
// are split between servers, whose tables are saved, loaded and merged. If the one table has the
// latest of the servers' starts, no answer differs.
pub fn last_ignores_order(
  size: ByteCount,
  seed: u64,
  reports: [Report],
  servers: [[Report]],
  starts: [Moment],
) -> (LastSeen, LastSeen) {
  proved require same_reports(reports, servers.flat_map(batch => batch))
  proved require starts.size == servers.size
  claim succeeds and result.0 == result.1
  claim succeeds and every key: [u8] { result.0.latest(key) == result.1.latest(key) }
  claim succeeds and result.0.start() == result.1.start() and result.0.newest() == result.1.newest()

  all = servers.flat_map(batch => batch)
  var merged = LastSeen.new(size, earliest_moment, seed)
  for i, batch in servers {
    spec done = servers[..i].flat_map(each => each)

    invariant merged.holds(done)
    invariant merged.start() == (starts[..i].max() else earliest_moment)

    var server = LastSeen.new(size, starts[i], seed)
    server.report_all(batch)
    merged.merge(LastSeen.from_bytes(server.to_bytes()))
  }

  single = last_of(size, starts.max() else earliest_moment, seed, reports)
  proof single.ignores_order(reports, merged, all)
  (single, merged)
}

fn last_of(size: ByteCount, start: Moment, seed: u64, reports: [Report]) -> LastSeen {
  var seen = LastSeen.new(size, start, seed)
  for i, report in reports {
    invariant seen.holds(reports[..i]) and seen.start() == start

    seen.report(report.key, report.at)
  }

  seen
}

// The same is true of first times.
pub fn first_ignores_order(
  size: ByteCount,
  seed: u64,
  reports: [Report],
  servers: [[Report]],
) -> (FirstSeen, FirstSeen) {
  proved require same_reports(reports, servers.flat_map(batch => batch))
  claim succeeds and result.0 == result.1
  claim succeeds and every key: [u8] { result.0.earliest(key) == result.1.earliest(key) }
  claim succeeds and result.0.newest() == result.1.newest()

  all = servers.flat_map(batch => batch)
  var merged = FirstSeen.new(size, seed)
  for i, batch in servers {
    spec done = servers[..i].flat_map(each => each)

    invariant merged.holds(done)

    prove all == done + batch + servers[i + 1..].flat_map(each => each)

    var server = FirstSeen.new(size, seed)
    server.report_all(batch)
    merged.merge(FirstSeen.from_bytes(server.to_bytes()))
  }

  single = first_of(size, seed, reports)
  proof single.ignores_order(reports, merged, all)
  (single, merged)
}

fn first_of(size: ByteCount, seed: u64, reports: [Report]) -> FirstSeen {
  var seen = FirstSeen.new(size, seed)
  for i, report in reports {
    invariant seen.holds(reports[..i])

    seen.report(report.key, report.at)
  }

  seen
}

// The harm that rounding must never do, worded without cells or hashes. However keys collide, all
// of them look idle five minutes after the newest report, or at the start if that's later.
pub proof fn all_keys_go_idle(seen: LastSeen, reports: [Report], key: [u8], newest: Moment) {
  require seen.holds(reports), every report in reports { report.at <= newest }
  claim every since: Moment {
    if since - newest > 5m and since >= seen.start() { seen.is_idle_since(key, since) }
  }

  seen.stays_close(reports, key, newest, newest)
}

// In the same way, no key's first time is much before the oldest report.
pub proof fn no_key_predates_all(
  seen: FirstSeen,
  reports: [Report],
  key: [u8],
  oldest: Moment,
  newest: Moment,
) {
  require seen.holds(reports),
    oldest <= newest,
    every report in reports { oldest <= report.at <= newest }
  claim if seen.earliest(key) is some(earliest) { oldest - earliest <= 5m + (newest - oldest) / 7 }

  seen.stays_close(reports, key, oldest, newest)
}
