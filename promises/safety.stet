// No answer is ever unsafe, whatever happens to a table.

part of proved

// Whatever the table held before and whatever happens to it afterward, the key's last time is never
// earlier than a report, and the key is never called idle since that report or any earlier moment.
// The report counts as made at the time that any shifts have moved it to.
pub fn last_is_never_early(edit seen: LastSeen, key: [u8], at: Moment, steps: [Step<LastSeen>]) {
  claim seen.latest(key) is some(latest) and latest >= time_after(at, steps)
  claim every since: Moment {
    if seen.is_idle_since(key, since) { time_after(at, steps) < since }
  }

  seen.report(key, at)
  for i, step in steps {
    // The cells themselves allow for it, and not just the start, which may stop at an end of time.
    invariant seen.table.allows(key, time_after(at, steps[..i]))

    spec was = seen.table
    match step {
      :report(other) => seen.report(other.key, other.at)
      :report_all(others) => seen.report_all(others)
      :merge(other) => seen.merge(other) catch _ {}
      :merge_any_size(other) => seen.merge_any_size(other) catch _ {}
      :resize(size) => seen = seen.resized(size)
      :shift(shift) if shift.moves_start => seen.shift(shift.offset) catch _ {}
      :shift(shift) => seen.shift_reports(shift.offset) catch _ {}
      :save_and_load => seen = LastSeen.from_bytes(seen.to_bytes())
    }

    prove seen.table.allows(key, time_after(at, steps[..i]) + offset_of(step)) by {
      if offset_of(step) != 0us {
        table.shifting_is_safe(seen.table, was, offset_of(step), key, time_after(at, steps[..i]))
      } else if seen.table.includes(was) {
        table.including_is_safe(seen.table, was)
      }
    }
  }
}

// A key's first time is never later than a report, whatever happens afterward.
pub fn first_is_never_late(edit seen: FirstSeen, key: [u8], at: Moment, steps: [Step<FirstSeen>]) {
  claim seen.earliest(key) is some(earliest) and earliest <= time_after(at, steps)

  seen.report(key, at)
  for i, step in steps {
    invariant seen.allows(key, time_after(at, steps[..i]))

    match step {
      :report(other) => seen.report(other.key, other.at)
      :report_all(others) => seen.report_all(others)
      :merge(other) => seen.merge(other) catch _ {}
      :merge_any_size(other) => seen.merge_any_size(other) catch _ {}
      :resize(size) => seen = seen.resized(size)
      :shift(shift) => seen.shift(shift.offset) catch _ {}
      :save_and_load => seen = FirstSeen.from_bytes(seen.to_bytes())
    }
  }
}

// Returns the time that a report counts as made at, after the shifts among these steps.
spec fn time_after<T>(at: Moment, steps: [Step<T>]) -> Moment {
  last = steps.last() else return at
  time_after(at, steps[..steps.size - 1]) + offset_of(last)
}

// Returns how far a step moves times, which is not at all unless it's a shift that succeeds.
spec fn offset_of<T>(step: Step<T>) -> Duration {
  if step is :shift(shift) and is_whole_steps(shift.offset) { shift.offset } else { 0us }
}

// A table can't know what was seen before it began. So whatever it holds and whatever happens to
// it, no key is called idle since before its start, or that of any table that was merged into it.
// Each of those starts moves with the shifts that come after it, except those that leave the start.
pub fn never_idle_before_start(edit seen: LastSeen, steps: [Step<LastSeen>]) {
  claim every key: [u8], since: Moment {
    if seen.is_idle_since(key, since) {
      since >= start_after((old seen).start(), steps, 0) and merges_start_by(old seen, steps, since)
    }
  }

  for i, step in steps {
    invariant seen.size_in_bytes() == size_after((old seen).size_in_bytes(), steps[..i])
      and seen.seed() == (old seen).seed()

    // Only a shift moves the start back, and it's no earlier than any that has been merged in.
    invariant seen.start() >= start_after((old seen).start(), steps[..i], 0)
      and merges_start_by(old seen, steps[..i], seen.start())

    match step {
      :report(other) => seen.report(other.key, other.at)
      :report_all(others) => seen.report_all(others)
      :merge(other) => seen.merge(other) catch _ {}
      :merge_any_size(other) => seen.merge_any_size(other) catch _ {}
      :resize(size) => seen = seen.resized(size)
      :shift(shift) if shift.moves_start => seen.shift(shift.offset) catch _ {}
      :shift(shift) => seen.shift_reports(shift.offset) catch _ {}
      :save_and_load => seen = LastSeen.from_bytes(seen.to_bytes())
    }
  }
}

// Whether each table that these steps can merge into `seen` starts at or before a moment.
spec fn merges_start_by(seen: LastSeen, steps: [Step<LastSeen>], moment: Moment) -> Bool {
  every i, step in steps {
    match step {
      :merge(other) => start_after(other.start(), steps, i + 1) <= moment
        or other.seed() != seen.seed()
        or other.size_in_bytes() != size_after(seen.size_in_bytes(), steps[..i])
      :merge_any_size(other) =>
        start_after(other.start(), steps, i + 1) <= moment or other.seed() != seen.seed()
      else => true
    }
  }
}

// Returns where a start is after the steps from one position on.
spec fn start_after(start: Moment, steps: [Step<LastSeen>], from: Int) -> Moment {
  if steps.size <= max(from, 0) { return start }
  before = start_after(start, steps[..steps.size - 1], from)
  last = steps[steps.size - 1]
  if last is :shift(shift) and shift.moves_start {
    moved_start(before, offset_of(last))
  } else {
    before
  }
}

spec fn size_after(size: Int, steps: [Step<LastSeen>]) -> Int {
  last = steps.last() else return size
  if last is :resize(bytes) { bytes / 64 * 64 } else { size_after(size, steps[..steps.size - 1]) }
}

// The two ways to shift a LastSeen differ only in its start.
pub fn shifts_differ_only_in_start(seen: LastSeen, offset: Duration) -> (LastSeen, LastSeen) {
  proved require is_whole_steps(offset)
  claim succeeds and result.0.table == result.1.table

  var moved = seen, kept = seen
  moved.shift(offset)
  kept.shift_reports(offset)
  (moved, kept)
}
