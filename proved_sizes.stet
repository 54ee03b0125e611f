// The promises about resizing and merging across sizes that compare two ways to make a table.

part of proved

// A merge across sizes is the same as resizing the other table and merging that.
pub fn last_merges_as_if_resized(ours: LastSeen, theirs: LastSeen) -> Bool {
  proved require ours.seed() == theirs.seed()
  claim succeeds and result

  var direct = ours, by_copy = ours
  resized = theirs.resized(ours.size_in_bytes())
  direct.merge_any_size(theirs)
  by_copy.merge(resized)
  proof table.equal_if_each_includes(direct.table, by_copy.table)
  direct == by_copy
}

// Resizing two tables and then merging them is the same as merging and then resizing.
pub fn last_resizes_before_or_after(ours: LastSeen, theirs: LastSeen, size: ByteCount) -> Bool {
  proved require ours.size_in_bytes() == theirs.size_in_bytes() and ours.seed() == theirs.seed()
  claim succeeds and result

  var merged = ours, resized_first = ours.resized(size)
  merged.merge(theirs)
  resized_first.merge(theirs.resized(size))
  merged_first = merged.resized(size)
  proof table.includes_itself(resized_first.table)
  proof table.includes_itself(merged_first.table)
  proof table.equal_if_each_includes(resized_first.table, merged_first.table)
  resized_first == merged_first
}

// Any resize is the same as growing to a multiple, such as a common one, and going on from there.
pub fn last_resizes_by_a_multiple(seen: LastSeen, multiple: ByteCount, size: ByteCount) -> Bool {
  proved require multiple / 64 * 64 % seen.size_in_bytes() == 0
  claim result

  grown = seen.resized(multiple)
  direct = seen.resized(size)
  indirect = grown.resized(size)
  proof overlap.in_bytes(seen.table.layout().block_count, grown.table.layout().block_count)
  proof table.equal_if_each_includes(direct.table, indirect.table)
  direct == indirect
}

// The same laws hold of first times.
pub fn first_merges_as_if_resized(ours: FirstSeen, theirs: FirstSeen) -> Bool {
  proved require ours.seed() == theirs.seed()
  claim succeeds and result

  var direct = ours, by_copy = ours
  resized = theirs.resized(ours.size_in_bytes())
  direct.merge_any_size(theirs)
  by_copy.merge(resized)
  proof table.equal_if_each_includes(direct.table, by_copy.table)
  direct == by_copy
}

pub fn first_resizes_before_or_after(ours: FirstSeen, theirs: FirstSeen, size: ByteCount) -> Bool {
  proved require ours.size_in_bytes() == theirs.size_in_bytes() and ours.seed() == theirs.seed()
  claim succeeds and result

  var merged = ours, resized_first = ours.resized(size)
  merged.merge(theirs)
  resized_first.merge(theirs.resized(size))
  merged_first = merged.resized(size)
  proof table.includes_itself(resized_first.table)
  proof table.includes_itself(merged_first.table)
  proof table.equal_if_each_includes(resized_first.table, merged_first.table)
  resized_first == merged_first
}

pub fn first_resizes_by_a_multiple(seen: FirstSeen, multiple: ByteCount, size: ByteCount) -> Bool {
  proved require multiple / 64 * 64 % seen.size_in_bytes() == 0
  claim result

  grown = seen.resized(multiple)
  direct = seen.resized(size)
  indirect = grown.resized(size)
  proof overlap.in_bytes(seen.table.layout().block_count, grown.table.layout().block_count)
  proof table.equal_if_each_includes(direct.table, indirect.table)
  direct == indirect
}

// Whatever a table holds, the same reports and merges, of any sizes, leave it the same in any order
// and with any repeats.
pub fn last_ignores_step_order(
  seen: LastSeen,
  ours: [Step<LastSeen>],
  theirs: [Step<LastSeen>],
) -> Bool {
  proved require every step in ours { not (step is :resize(_) | :shift(_)) and theirs.has(step) }
  proved require every step in theirs { ours.has(step) }
  claim result

  a = last_after(seen, ours)
  b = last_after(seen, theirs)
  proof table.includes_itself(a.table)
  proof table.equal_if_each_includes(a.table, b.table)
  a == b
}

fn last_after(was: LastSeen, steps: [Step<LastSeen>]) -> LastSeen {
  proved require every step in steps { not (step is :resize(_) | :shift(_)) }
  claim last_is_after(result, was, steps)

  var seen = was
  for i, step in steps {
    invariant last_is_after(seen, was, steps[..i])

    match step {
      :report(other) => seen.report(other.key, other.at)
      :report_all(others) => seen.report_all(others)
      :merge(other) => seen.merge(other) catch _ {}
      :merge_any_size(other) => seen.merge_any_size(other) catch _ {}
      :resize(size) => seen = seen.resized(size)
      :shift(_) => never
      :save_and_load => seen = LastSeen.from_bytes(seen.to_bytes()) catch _ { never }
    }
  }

  seen
}

// Whether a table is the least of its size that includes an earlier one and some steps.
spec fn last_is_after(seen: LastSeen, was: LastSeen, steps: [Step<LastSeen>]) -> Bool {
  seen.size_in_bytes() == was.size_in_bytes()
    and seen.seed() == was.seed()
    and every upper: LastSeen {
      if upper.size_in_bytes() == was.size_in_bytes() {
        last_includes(upper, seen)
          == (last_includes(upper, was) and every step in steps { last_has(upper, step) })
      }
    }
}

spec fn last_includes(seen: LastSeen, other: LastSeen) -> Bool {
  seen.table.includes(other.table) and seen.start() >= other.start()
}

// Whether a step would change nothing.
spec fn last_has(seen: LastSeen, step: Step<LastSeen>) -> Bool {
  match step {
    :report(other) => seen.table.includes_report(other)
    :report_all(others) => every other in others { seen.table.includes_report(other) }
    :merge(other) => last_includes(seen, other)
      or other.seed() != seen.seed()
      or other.size_in_bytes() != seen.size_in_bytes()
    :merge_any_size(other) => last_includes(seen, other) or other.seed() != seen.seed()
    else => true
  }
}

// The same is true of first times.
pub fn first_ignores_step_order(
  seen: FirstSeen,
  ours: [Step<FirstSeen>],
  theirs: [Step<FirstSeen>],
) -> Bool {
  proved require every step in ours { not (step is :resize(_) | :shift(_)) and theirs.has(step) }
  proved require every step in theirs { ours.has(step) }
  claim result

  a = first_after(seen, ours)
  b = first_after(seen, theirs)
  proof table.includes_itself(a.table)
  proof table.equal_if_each_includes(a.table, b.table)
  a == b
}

fn first_after(was: FirstSeen, steps: [Step<FirstSeen>]) -> FirstSeen {
  proved require every step in steps { not (step is :resize(_) | :shift(_)) }
  claim first_is_after(result, was, steps)

  var seen = was
  for i, step in steps {
    invariant first_is_after(seen, was, steps[..i])

    match step {
      :report(other) => seen.report(other.key, other.at)
      :report_all(others) => seen.report_all(others)
      :merge(other) => seen.merge(other) catch _ {}
      :merge_any_size(other) => seen.merge_any_size(other) catch _ {}
      :resize(size) => seen = seen.resized(size)
      :shift(_) => never
      :save_and_load => seen = FirstSeen.from_bytes(seen.to_bytes()) catch _ { never }
    }
  }

  seen
}

spec fn first_is_after(seen: FirstSeen, was: FirstSeen, steps: [Step<FirstSeen>]) -> Bool {
  seen.size_in_bytes() == was.size_in_bytes()
    and seen.seed() == was.seed()
    and every upper: FirstSeen {
      if upper.size_in_bytes() == was.size_in_bytes() {
        first_includes(upper, seen)
          == (first_includes(upper, was) and every step in steps { first_has(upper, step) })
      }
    }
}

spec fn first_includes(seen: FirstSeen, other: FirstSeen) -> Bool {
  seen.table.includes(other.table)
}

spec fn first_has(seen: FirstSeen, step: Step<FirstSeen>) -> Bool {
  match step {
    :report(other) => seen.table.includes_report(other)
    :report_all(others) => every other in others { seen.table.includes_report(other) }
    :merge(other) => first_includes(seen, other)
      or other.seed() != seen.seed()
      or other.size_in_bytes() != seen.size_in_bytes()
    :merge_any_size(other) => first_includes(seen, other) or other.seed() != seen.seed()
    else => true
  }
}

// One table goes through any steps but shifts, at sizes that are all multiples of `size`. Another
// has that size all along, and so have the tables that it merges. Shrinking the first gives the
// second. A shift rounds by each block's own newest time, which depends on the size.
pub fn last_shrinks_back(
  size: ByteCount,
  first_size: ByteCount,
  start: Moment,
  seed: u64,
  steps: [Step<LastSeen>],
) -> Bool {
  proved require overlap.divides(size / 64, first_size / 64)
  proved require every step in steps {
    step is not :shift(_) and if step is :resize(next) { overlap.divides(size / 64, next / 64) }
  }

  claim succeeds and result

  var seen = LastSeen.new(first_size, start, seed), small = LastSeen.new(size, start, seed)
  for step in steps {
    invariant small.size_in_bytes() == size / 64 * 64 and small.table.divides(seen.table)
    invariant small.seed() == seed and seen.seed() == seed and small.start() == seen.start()
    invariant is_shrunk_from(small.table, seen.table)

    match step {
      :report(other) => {
        seen.report(other.key, other.at)
        small.report(other.key, other.at)
      }
      :report_all(others) => {
        seen.report_all(others)
        small.report_all(others)
      }
      :merge(other) => {
        seen.merge(other) catch _ { continue }
        small.merge(other.resized(size))
      }
      :merge_any_size(other) => {
        seen.merge_any_size(other) catch _ { continue }
        small.merge(other.resized(size))
      }
      :resize(next) => seen = seen.resized(next)
      :shift(_) => never
      :save_and_load => seen = LastSeen.from_bytes(seen.to_bytes())
    }
  }

  shrunk = seen.resized(size)
  proof table.includes_itself(small.table)
  proof table.includes_itself(shrunk.table)
  proof table.equal_if_each_includes(shrunk.table, small.table)
  shrunk == small
}

// The same is true of first times.
pub fn first_shrinks_back(
  size: ByteCount,
  first_size: ByteCount,
  seed: u64,
  steps: [Step<FirstSeen>],
) -> Bool {
  proved require overlap.divides(size / 64, first_size / 64)
  proved require every step in steps {
    step is not :shift(_) and if step is :resize(next) { overlap.divides(size / 64, next / 64) }
  }

  claim succeeds and result

  var seen = FirstSeen.new(first_size, seed), small = FirstSeen.new(size, seed)
  for step in steps {
    invariant small.size_in_bytes() == size / 64 * 64 and small.table.divides(seen.table)
    invariant small.seed() == seed and seen.seed() == seed
    invariant is_shrunk_from(small.table, seen.table)

    match step {
      :report(other) => {
        seen.report(other.key, other.at)
        small.report(other.key, other.at)
      }
      :report_all(others) => {
        seen.report_all(others)
        small.report_all(others)
      }
      :merge(other) => {
        seen.merge(other) catch _ { continue }
        small.merge(other.resized(size))
      }
      :merge_any_size(other) => {
        seen.merge_any_size(other) catch _ { continue }
        small.merge(other.resized(size))
      }
      :resize(next) => seen = seen.resized(next)
      :shift(_) => never
      :save_and_load => seen = FirstSeen.from_bytes(seen.to_bytes())
    }
  }

  shrunk = seen.resized(size)
  proof table.includes_itself(small.table)
  proof table.includes_itself(shrunk.table)
  proof table.equal_if_each_includes(shrunk.table, small.table)
  shrunk == small
}

// Whether the same tables of the small one's size include it and the large one.
spec fn is_shrunk_from(small: table.Table, large: table.Table) -> Bool {
  every upper: table.Table {
    if upper.layout().block_count == small.layout().block_count {
      upper.includes(small) == upper.includes(large)
    }
  }
}

// So a table that has been resized is never looser than one that always had a size that divides all
// of its sizes, as 64 does. Its newest time is still right, and its keys still go idle.
pub proof fn resized_keys_go_idle(
  seen: LastSeen,
  small: LastSeen,
  reports: [Report],
  key: [u8],
  newest: Moment,
) {
  require small == seen.resized(64), small.holds(reports)
  require every report in reports { report.at <= newest }
  claim lastseen.is_newest_time(seen.newest(), reports)
  claim every since: Moment {
    if since - newest > 5m and since >= seen.start() { seen.is_idle_since(key, since) }
  }

  all_keys_go_idle(small, reports, key, newest)
}

// Nor is a first time in such a table much before the oldest report.
pub proof fn no_resized_key_predates_all(
  seen: FirstSeen,
  small: FirstSeen,
  reports: [Report],
  key: [u8],
  oldest: Moment,
  newest: Moment,
) {
  require small == seen.resized(64), small.holds(reports)
  require oldest <= newest, every report in reports { oldest <= report.at <= newest }
  claim lastseen.is_newest_time(seen.newest(), reports)
  claim if seen.earliest(key) is some(earliest) { oldest - earliest <= 5m + (newest - oldest) / 7 }

  no_key_predates_all(small, reports, key, oldest, newest)
}
