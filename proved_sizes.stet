// The promises about resizing and merging across sizes that compare two ways to make a table.

part of proved

// A merge across sizes is the same as resizing the other table and merging that.
pub fn last_merges_as_if_resized(ours: LastSeen, theirs: LastSeen) -> Bool {
  proved require ours.seed() == theirs.seed()
  claim succeeds and result

  var direct = ours, by_copy = ours
  resized = theirs.resized(ours.size_in_bytes())
  direct.merge_any_size(theirs)
  by_copy.merge(resized)
  proof table.equal_if_alike(direct.table, by_copy.table)
  direct == by_copy
}

// Resizing two tables and then merging them is the same as merging and then resizing.
pub fn last_resizes_before_or_after(ours: LastSeen, theirs: LastSeen, size: ByteCount) -> Bool {
  proved require ours.size_in_bytes() == theirs.size_in_bytes() and ours.seed() == theirs.seed()
  claim succeeds and result

  var merged = ours, resized_first = ours.resized(size)
  merged.merge(theirs)
  resized_first.merge(theirs.resized(size))
  merged_first = merged.resized(size)
  proof table.equal_if_alike(resized_first.table, merged_first.table)
  resized_first == merged_first
}

// Any resize is the same as growing to a multiple, such as a common one, and going on from there.
pub fn last_resizes_by_a_multiple(seen: LastSeen, multiple: ByteCount, size: ByteCount) -> Bool {
  proved require multiple / 64 * 64 % seen.size_in_bytes() == 0
  claim result

  grown = seen.resized(multiple)
  direct = seen.resized(size)
  indirect = grown.resized(size)
  proof overlap.in_bytes(seen.table.layout().block_count, grown.table.layout().block_count)
  proof table.equal_if_alike(direct.table, indirect.table)
  direct == indirect
}

// The same laws hold of first times.
pub fn first_merges_as_if_resized(ours: FirstSeen, theirs: FirstSeen) -> Bool {
  proved require ours.seed() == theirs.seed()
  claim succeeds and result

  var direct = ours, by_copy = ours
  resized = theirs.resized(ours.size_in_bytes())
  direct.merge_any_size(theirs)
  by_copy.merge(resized)
  proof table.equal_if_alike(direct.table, by_copy.table)
  direct == by_copy
}

pub fn first_resizes_before_or_after(ours: FirstSeen, theirs: FirstSeen, size: ByteCount) -> Bool {
  proved require ours.size_in_bytes() == theirs.size_in_bytes() and ours.seed() == theirs.seed()
  claim succeeds and result

  var merged = ours, resized_first = ours.resized(size)
  merged.merge(theirs)
  resized_first.merge(theirs.resized(size))
  merged_first = merged.resized(size)
  proof table.equal_if_alike(resized_first.table, merged_first.table)
  resized_first == merged_first
}

pub fn first_resizes_by_a_multiple(seen: FirstSeen, multiple: ByteCount, size: ByteCount) -> Bool {
  proved require multiple / 64 * 64 % seen.size_in_bytes() == 0
  claim result

  grown = seen.resized(multiple)
  direct = seen.resized(size)
  indirect = grown.resized(size)
  proof overlap.in_bytes(seen.table.layout().block_count, grown.table.layout().block_count)
  proof table.equal_if_alike(direct.table, indirect.table)
  direct == indirect
}
