// The order of one table's reports and merges changes no answer, whatever the other tables' sizes.

part of proved

// Whatever a table holds, the same reports and merges, of any sizes, leave it the same in any order
// and with any repeats.
pub fn last_ignores_order_of_events(
  seen: LastSeen,
  ours: [Step<LastSeen>],
  theirs: [Step<LastSeen>],
) -> Bool {
  proved require every step in ours { not (step is :resize(_) | :shift(_)) and theirs.has(step) }
  proved require every step in theirs { ours.has(step) }
  claim result

  a = last_after(seen, ours)
  b = last_after(seen, theirs)
  proof table.includes_itself(a.table)
  proof table.equal_if_each_includes(a.table, b.table)
  a == b
}

fn last_after(was: LastSeen, steps: [Step<LastSeen>]) -> LastSeen {
  proved require every step in steps { not (step is :resize(_) | :shift(_)) }
  claim last_is_after(result, was, steps)

  var seen = was
  for i, step in steps {
    invariant last_is_after(seen, was, steps[..i])

    match step {
      :report(other) => seen.report(other.key, other.at)
      :report_all(others) => seen.report_all(others)
      :merge(other) => seen.merge(other) catch _ {}
      :merge_any_size(other) => seen.merge_any_size(other) catch _ {}
      :resize(size) => seen = seen.resized(size)
      :shift(_) => never
      :save_and_load => seen = LastSeen.from_bytes(seen.to_bytes()) catch _ { never }
    }
  }

  seen
}

// Whether a table is the least of its size that includes an earlier one and some steps.
spec fn last_is_after(seen: LastSeen, was: LastSeen, steps: [Step<LastSeen>]) -> Bool {
  seen.size_in_bytes() == was.size_in_bytes()
    and seen.seed() == was.seed()
    and every upper: LastSeen {
      if upper.size_in_bytes() == was.size_in_bytes() {
        last_includes(upper, seen)
          == (last_includes(upper, was) and every step in steps { last_has(upper, step) })
      }
    }
}

spec fn last_includes(seen: LastSeen, other: LastSeen) -> Bool {
  seen.table.includes(other.table) and seen.start() >= other.start()
}

// Whether a step would change nothing.
spec fn last_has(seen: LastSeen, step: Step<LastSeen>) -> Bool {
  match step {
    :report(other) => seen.table.includes_report(other)
    :report_all(others) => every other in others { seen.table.includes_report(other) }
    :merge(other) => last_includes(seen, other)
      or other.seed() != seen.seed()
      or other.size_in_bytes() != seen.size_in_bytes()
    :merge_any_size(other) => last_includes(seen, other) or other.seed() != seen.seed()
    else => true
  }
}

// The same is true of first times.
pub fn first_ignores_order_of_events(
  seen: FirstSeen,
  ours: [Step<FirstSeen>],
  theirs: [Step<FirstSeen>],
) -> Bool {
  proved require every step in ours { not (step is :resize(_) | :shift(_)) and theirs.has(step) }
  proved require every step in theirs { ours.has(step) }
  claim result

  a = first_after(seen, ours)
  b = first_after(seen, theirs)
  proof table.includes_itself(a.table)
  proof table.equal_if_each_includes(a.table, b.table)
  a == b
}

fn first_after(was: FirstSeen, steps: [Step<FirstSeen>]) -> FirstSeen {
  proved require every step in steps { not (step is :resize(_) | :shift(_)) }
  claim first_is_after(result, was, steps)

  var seen = was
  for i, step in steps {
    invariant first_is_after(seen, was, steps[..i])

    match step {
      :report(other) => seen.report(other.key, other.at)
      :report_all(others) => seen.report_all(others)
      :merge(other) => seen.merge(other) catch _ {}
      :merge_any_size(other) => seen.merge_any_size(other) catch _ {}
      :resize(size) => seen = seen.resized(size)
      :shift(_) => never
      :save_and_load => seen = FirstSeen.from_bytes(seen.to_bytes()) catch _ { never }
    }
  }

  seen
}

spec fn first_is_after(seen: FirstSeen, was: FirstSeen, steps: [Step<FirstSeen>]) -> Bool {
  seen.size_in_bytes() == was.size_in_bytes()
    and seen.seed() == was.seed()
    and every upper: FirstSeen {
      if upper.size_in_bytes() == was.size_in_bytes() {
        first_includes(upper, seen)
          == (first_includes(upper, was) and every step in steps { first_has(upper, step) })
      }
    }
}

spec fn first_includes(seen: FirstSeen, other: FirstSeen) -> Bool {
  seen.table.includes(other.table)
}

spec fn first_has(seen: FirstSeen, step: Step<FirstSeen>) -> Bool {
  match step {
    :report(other) => seen.table.includes_report(other)
    :report_all(others) => every other in others { seen.table.includes_report(other) }
    :merge(other) => first_includes(seen, other)
      or other.seed() != seen.seed()
      or other.size_in_bytes() != seen.size_in_bytes()
    :merge_any_size(other) => first_includes(seen, other) or other.seed() != seen.seed()
    else => true
  }
}
