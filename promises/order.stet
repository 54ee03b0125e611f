// The order of one table's reports and merges changes no answer, whatever the other tables' sizes.

part of proved

// Whatever a table holds, the same reports and merges, of any sizes, leave it the same in any order
// and with any repeats.
pub fn last_ignores_order_of_events(
  seen: LastSeen,
  ours: [LastEvent],
  theirs: [LastEvent],
) -> Bool {
  proved require every event in ours {
    event is not :resize(_) and not event.is_shift() and theirs.has(event)
  }

  proved require every event in theirs { ours.has(event) }
  claim result

  a = last_after(seen, ours)
  b = last_after(seen, theirs)
  proof table.includes_itself(a.table)
  proof table.equal_if_each_includes(a.table, b.table)
  a == b
}

fn last_after(was: LastSeen, events: [LastEvent]) -> LastSeen {
  proved require every event in events { event is not :resize(_) and not event.is_shift() }
  claim last_is_after(result, was, events)

  var seen = was
  for i, event in events {
    invariant last_is_after(seen, was, events[..i])

    event.apply_to(edit seen) catch _ {}
  }

  seen
}

// Whether a table is the least of its size that includes an earlier one and some events.
spec fn last_is_after(seen: LastSeen, was: LastSeen, events: [LastEvent]) -> Bool {
  seen.size_in_bytes() == was.size_in_bytes()
    and seen.seed() == was.seed()
    and every upper: LastSeen {
      if upper.size_in_bytes() == was.size_in_bytes() {
        last_includes(upper, seen)
          == (last_includes(upper, was)
            and every event in events { last_includes_event(upper, event) })
      }
    }
}

spec fn last_includes(seen: LastSeen, other: LastSeen) -> Bool {
  seen.table.includes(other.table) and seen.start() >= other.start()
}

// Whether an event would change nothing.
spec fn last_includes_event(seen: LastSeen, event: LastEvent) -> Bool {
  match event {
    :report(other) => seen.table.includes_report(other)
    :report_all(others) => every other in others { seen.table.includes_report(other) }
    :merge(other) => last_includes(seen, other)
      or other.seed() != seen.seed()
      or other.size_in_bytes() != seen.size_in_bytes()
    :merge_any_size(other) => last_includes(seen, other) or other.seed() != seen.seed()
    else => true
  }
}

// The same is true of first times.
pub fn first_ignores_order_of_events(
  seen: FirstSeen,
  ours: [FirstEvent],
  theirs: [FirstEvent],
) -> Bool {
  proved require every event in ours {
    event is not :resize(_) and not event.is_shift() and theirs.has(event)
  }

  proved require every event in theirs { ours.has(event) }
  claim result

  a = first_after(seen, ours)
  b = first_after(seen, theirs)
  proof table.includes_itself(a.table)
  proof table.equal_if_each_includes(a.table, b.table)
  a == b
}

fn first_after(was: FirstSeen, events: [FirstEvent]) -> FirstSeen {
  proved require every event in events { event is not :resize(_) and not event.is_shift() }
  claim first_is_after(result, was, events)

  var seen = was
  for i, event in events {
    invariant first_is_after(seen, was, events[..i])

    event.apply_to(edit seen) catch _ {}
  }

  seen
}

spec fn first_is_after(seen: FirstSeen, was: FirstSeen, events: [FirstEvent]) -> Bool {
  seen.size_in_bytes() == was.size_in_bytes()
    and seen.seed() == was.seed()
    and every upper: FirstSeen {
      if upper.size_in_bytes() == was.size_in_bytes() {
        first_includes(upper, seen)
          == (first_includes(upper, was)
            and every event in events { first_includes_event(upper, event) })
      }
    }
}

spec fn first_includes(seen: FirstSeen, other: FirstSeen) -> Bool {
  seen.table.includes(other.table)
}

spec fn first_includes_event(seen: FirstSeen, event: FirstEvent) -> Bool {
  match event {
    :report(other) => seen.table.includes_report(other)
    :report_all(others) => every other in others { seen.table.includes_report(other) }
    :merge(other) => first_includes(seen, other)
      or other.seed() != seen.seed()
      or other.size_in_bytes() != seen.size_in_bytes()
    :merge_any_size(other) => first_includes(seen, other) or other.seed() != seen.seed()
    else => true
  }
}
