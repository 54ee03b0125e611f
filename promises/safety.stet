// No answer is ever unsafe, whatever happens to a table.

part of proved

// Whatever the table held before and whatever happens to it afterward, the key's last time is never
// earlier than a report, and the key is never called idle since that report or any earlier moment.
// The report counts as made at the time that any shifts have moved it to.
pub fn last_is_never_early(edit seen: LastSeen, key: [u8], at: Moment, events: [LastEvent]) {
  spec offsets = events.map(event => event.offset())
  claim seen.latest(key) is some(latest) and latest >= time_after(at, offsets)
  claim every since: Moment {
    if seen.is_idle_since(key, since) { time_after(at, offsets) < since }
  }

  seen.report(key, at)
  for i, event in events {
    // The cells themselves allow for it, and not just the start, which may stop at an end of time.
    invariant seen.table.allows(key, time_after(at, offsets[..i]))

    spec was = seen.table
    event.apply_to(edit seen) catch _ {}

    prove seen.table.allows(key, time_after(at, offsets[..i]) + offsets[i]) by {
      if offsets[i] != 0us {
        table.shifting_is_safe(seen.table, was, offsets[i], key, time_after(at, offsets[..i]))
      } else if seen.table.includes(was) {
        table.including_is_safe(seen.table, was)
      }
    }
  }
}

// A key's first time is never later than a report, whatever happens afterward.
pub fn first_is_never_late(edit seen: FirstSeen, key: [u8], at: Moment, events: [FirstEvent]) {
  spec offsets = events.map(event => event.offset())
  claim seen.earliest(key) is some(earliest) and earliest <= time_after(at, offsets)

  seen.report(key, at)
  for i, event in events {
    invariant seen.allows(key, time_after(at, offsets[..i]))

    event.apply_to(edit seen) catch _ {}
  }
}

// Returns the time that a report counts as made at, once it has been moved by each offset in turn.
// That isn't just their sum, since it stops at an end of time.
spec fn time_after(at: Moment, offsets: [Duration]) -> Moment {
  last = offsets.last() else return at
  time_after(at, offsets[..offsets.size - 1]) + last
}

// A table can't know what was seen before it began. So whatever it holds and whatever happens to
// it, no key is called idle since before its start, or that of any table that was merged into it.
// Each of those starts moves with the calls of `shift` that come after it.
pub fn never_idle_before_start(edit seen: LastSeen, events: [LastEvent]) {
  claim every key: [u8], since: Moment {
    if seen.is_idle_since(key, since) {
      since >= start_after((old seen).start(), events, 0)
        and merges_start_by(old seen, events, since)
    }
  }

  for i, event in events {
    invariant seen.size_in_bytes() == size_after((old seen).size_in_bytes(), events[..i])
      and seen.seed() == (old seen).seed()

    // Only a shift moves the start back, and it's no earlier than any that has been merged in.
    invariant seen.start() >= start_after((old seen).start(), events[..i], 0)
      and merges_start_by(old seen, events[..i], seen.start())

    event.apply_to(edit seen) catch _ {}
  }
}

// Whether each table that these events can merge into `seen` starts at or before a moment.
spec fn merges_start_by(seen: LastSeen, events: [LastEvent], moment: Moment) -> Bool {
  every i, event in events {
    match event {
      :merge(other) => start_after(other.start(), events, i + 1) <= moment
        or other.seed() != seen.seed()
        or other.size_in_bytes() != size_after(seen.size_in_bytes(), events[..i])
      :merge_any_size(other) =>
        start_after(other.start(), events, i + 1) <= moment or other.seed() != seen.seed()
      else => true
    }
  }
}

// Returns where a start is after the events from one position on.
spec fn start_after(start: Moment, events: [LastEvent], from: Int) -> Moment {
  if events.size <= max(from, 0) { return start }
  before = start_after(start, events[..events.size - 1], from)
  last = events[events.size - 1]
  if last is :shift(_) { moved_start(before, last.offset()) } else { before }
}

spec fn size_after(size: Int, events: [LastEvent]) -> Int {
  last = events.last() else return size
  if last is :resize(bytes) { bytes / 64 * 64 } else { size_after(size, events[..events.size - 1]) }
}

// The two ways to shift a LastSeen differ only in its start.
pub fn shifts_differ_only_in_start(seen: LastSeen, offset: Duration) -> (LastSeen, LastSeen) {
  proved require is_whole_steps(offset)
  claim succeeds and result.0.table == result.1.table

  var moved = seen, kept = seen
  moved.shift(offset)
  kept.shift_reports(offset)
  (moved, kept)
}
