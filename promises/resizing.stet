// What a copy at another size is. Each law makes one table in two ways, and compares the results.

part of proved

// A merge across sizes is the same as resizing the other table and merging that.
pub fn last_merges_as_if_resized(ours: LastSeen, theirs: LastSeen) -> Bool {
  proved require ours.seed() == theirs.seed()
  claim succeeds and result

  var direct = ours, by_copy = ours
  resized = theirs.resized(ours.size_in_bytes())
  direct.merge_any_size(theirs)
  by_copy.merge(resized)
  proof table.equal_if_each_includes(direct.table, by_copy.table)
  direct == by_copy
}

// Resizing two tables and then merging them is the same as merging and then resizing.
pub fn last_resizes_before_or_after(ours: LastSeen, theirs: LastSeen, size: ByteCount) -> Bool {
  proved require ours.size_in_bytes() == theirs.size_in_bytes() and ours.seed() == theirs.seed()
  claim succeeds and result

  var merged = ours, resized_first = ours.resized(size)
  merged.merge(theirs)
  resized_first.merge(theirs.resized(size))
  merged_first = merged.resized(size)

  // Each includes both tables, and so all that the other was made from.
  prove resized_first.table.includes(merged.table) by { table.includes_itself(resized_first.table) }
  prove merged_first.table.includes(ours.table) and merged_first.table.includes(theirs.table)
  proof table.equal_if_each_includes(resized_first.table, merged_first.table)
  resized_first == merged_first
}

// Any resize is the same as growing to a multiple, such as a common one, and going on from there.
pub fn last_resizes_by_a_multiple(seen: LastSeen, multiple: ByteCount, size: ByteCount) -> Bool {
  proved require multiple / 64 * 64 % seen.size_in_bytes() == 0
  claim result

  grown = seen.resized(multiple)
  direct = seen.resized(size)
  indirect = grown.resized(size)
  proof overlap.in_bytes(seen.table.layout().block_count, grown.table.layout().block_count)
  proof table.equal_if_each_includes(direct.table, indirect.table)
  direct == indirect
}

// The same laws hold of first times.
pub fn first_merges_as_if_resized(ours: FirstSeen, theirs: FirstSeen) -> Bool {
  proved require ours.seed() == theirs.seed()
  claim succeeds and result

  var direct = ours, by_copy = ours
  resized = theirs.resized(ours.size_in_bytes())
  direct.merge_any_size(theirs)
  by_copy.merge(resized)
  proof table.equal_if_each_includes(direct.table, by_copy.table)
  direct == by_copy
}

pub fn first_resizes_before_or_after(ours: FirstSeen, theirs: FirstSeen, size: ByteCount) -> Bool {
  proved require ours.size_in_bytes() == theirs.size_in_bytes() and ours.seed() == theirs.seed()
  claim succeeds and result

  var merged = ours, resized_first = ours.resized(size)
  merged.merge(theirs)
  resized_first.merge(theirs.resized(size))
  merged_first = merged.resized(size)

  // Each includes both tables, and so all that the other was made from.
  prove resized_first.table.includes(merged.table) by { table.includes_itself(resized_first.table) }
  prove merged_first.table.includes(ours.table) and merged_first.table.includes(theirs.table)
  proof table.equal_if_each_includes(resized_first.table, merged_first.table)
  resized_first == merged_first
}

pub fn first_resizes_by_a_multiple(seen: FirstSeen, multiple: ByteCount, size: ByteCount) -> Bool {
  proved require multiple / 64 * 64 % seen.size_in_bytes() == 0
  claim result

  grown = seen.resized(multiple)
  direct = seen.resized(size)
  indirect = grown.resized(size)
  proof overlap.in_bytes(seen.table.layout().block_count, grown.table.layout().block_count)
  proof table.equal_if_each_includes(direct.table, indirect.table)
  direct == indirect
}

// One table goes through any events but shifts, at sizes that are all multiples of `size`. Another
// has that size all along, and so have the tables that it merges. Shrinking the first gives the
// second. A shift rounds by each block's own newest time, which depends on the size.
pub fn last_shrinks_back(
  size: ByteCount,
  first_size: ByteCount,
  start: Moment,
  seed: u64,
  events: [LastEvent],
) -> Bool {
  proved require overlap.divides(size / 64, first_size / 64)
  proved require every event in events {
    not event.is_shift() and if event is :resize(next) { overlap.divides(size / 64, next / 64) }
  }

  claim succeeds and result

  var seen = LastSeen.new(first_size, start, seed), small = LastSeen.new(size, start, seed)
  for event in events {
    invariant small.size_in_bytes() == size / 64 * 64 and small.table.divides(seen.table)
    invariant small.seed() == seed and seen.seed() == seed and small.start() == seen.start()
    invariant is_shrunk_from(small.table, seen.table)

    event.apply_to(edit seen) catch _ { continue }
    if event is :merge(other) | :merge_any_size(other) {
      small.merge(other.resized(size))
    } else if event is :report(_) | :report_all(_) {
      event.apply_to(edit small)
    }
  }

  shrunk = seen.resized(size)
  proof table.includes_itself(small.table)
  proof table.equal_if_each_includes(shrunk.table, small.table)
  shrunk == small
}

// The same is true of first times.
pub fn first_shrinks_back(
  size: ByteCount,
  first_size: ByteCount,
  seed: u64,
  events: [FirstEvent],
) -> Bool {
  proved require overlap.divides(size / 64, first_size / 64)
  proved require every event in events {
    not event.is_shift() and if event is :resize(next) { overlap.divides(size / 64, next / 64) }
  }

  claim succeeds and result

  var seen = FirstSeen.new(first_size, seed), small = FirstSeen.new(size, seed)
  for event in events {
    invariant small.size_in_bytes() == size / 64 * 64 and small.table.divides(seen.table)
    invariant small.seed() == seed and seen.seed() == seed
    invariant is_shrunk_from(small.table, seen.table)

    event.apply_to(edit seen) catch _ { continue }
    if event is :merge(other) | :merge_any_size(other) {
      small.merge(other.resized(size))
    } else if event is :report(_) | :report_all(_) {
      event.apply_to(edit small)
    }
  }

  shrunk = seen.resized(size)
  proof table.includes_itself(small.table)
  proof table.equal_if_each_includes(shrunk.table, small.table)
  shrunk == small
}

// Whether the same tables of the small one's size include it and the large one.
spec fn is_shrunk_from(small: Table, large: Table) -> Bool {
  every upper: Table {
    if upper.layout().block_count == small.layout().block_count {
      upper.includes(small) == upper.includes(large)
    }
  }
}
