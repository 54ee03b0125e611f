// Packs a tick into one byte, by its age at a reference tick, much as a float packs a number.
//
// Stamp 0 is the reference itself, and larger stamps are older. Stamps 0 to 15 span one tick each,
// the next eight span two, the eight after those span four, and so on up to stamp 239. A span of
// 2^level ticks always starts at a multiple of 2^level, wherever the reference is. So when the
// reference advances, spans only ever join, and repacking a stamp many times loses no more than
// packing its tick once would. Rounding the age itself would add a new error at every advance.
//
// Repacking uses wrapping operators only because a guard would keep a block's loop from being
// vectorized. The claims are proved of the code as it's written, wrapping included.

part stamp_proofs

import ./ticks { Tick }

pub type Stamp = u8

const stamps_per_level = 8

pub inline fn pack(tick: Tick, reference: Tick) -> Stamp {
  proved require tick <= reference
  claim is_valid(result, reference)
  claim first_tick(result, reference) <= tick <= last_tick(result, reference)

  level = ((reference -% tick) / (2 * stamps_per_level)).bit_width()
  spans = (reference >> level) -% (tick >> level)
  u8.wrap(u32(level) * stamps_per_level +% spans)
}

// Whether some tick has this stamp. The others would be older than tick 0.
pub inline fn is_valid(stamp: Stamp, reference: Tick) -> Bool {
  spans_back(stamp) <= reference >> level_of(stamp)
}

// Returns the earliest tick that has this stamp.
pub inline fn first_tick(stamp: Stamp, reference: Tick) -> Tick {
  proved require is_valid(stamp, reference)

  level = level_of(stamp)
  ((reference >> level) -% spans_back(stamp)) <<% level
}

// Returns the latest tick that has this stamp.
pub fn last_tick(stamp: Stamp, reference: Tick) -> Tick {
  proved require is_valid(stamp, reference)

  if stamp == 0 { reference } else { first_tick(stamp - 1, reference) - 1 }
}

// Returns the stamp that the same ticks have at a later reference.
pub inline fn repack(stamp: Stamp, from: Tick, to: Tick) -> Stamp {
  proved require is_valid(stamp, from) and from <= to
  claim is_valid(result, to)
  claim first_tick(result, to) <= first_tick(stamp, from)
  claim last_tick(result, to) >= last_tick(stamp, from)

  proof whole_span_moves(stamp, last_tick(stamp, from), from, to)
  pack(first_tick(stamp, from), to)
}

inline fn level_of(stamp: Stamp) -> u32 { max(u32(stamp) / stamps_per_level, 1) - 1 }

// How many spans of its level a stamp lies before the one that has the reference.
inline fn spans_back(stamp: Stamp) -> u32 { u32(stamp) - level_of(stamp) * stamps_per_level }

// Stamps are in the opposite order to their ticks, so they can be compared without unpacking them.
pub proof fn larger_is_older(newer: Stamp, older: Stamp, reference: Tick) {
  require is_valid(newer, reference), is_valid(older, reference), newer < older
  claim first_tick(older, reference) <= last_tick(older, reference)
  claim last_tick(older, reference) < first_tick(newer, reference)
  claim first_tick(newer, reference) <= last_tick(newer, reference)
}

// Packing leaves a tick exact, or moves it by less than a seventh of its age.
pub proof fn error_is_small(tick: Tick, reference: Tick) {
  require tick <= reference

  spec stamp = pack(tick, reference)
  spec width = last_tick(stamp, reference) - first_tick(stamp, reference)
  claim width == 0 or 7 * width < reference - tick

  span_is_narrow(stamp, reference)
}

// Errors don't build up as the reference advances.
pub proof fn repacking_never_drifts(tick: Tick, from: Tick, to: Tick) {
  require tick <= from <= to
  claim repack(pack(tick, from), from, to) == pack(tick, to)

  whole_span_moves(pack(tick, from), tick, from, to)
}

// Both ends of a stamp's span have that stamp.
pub proof fn ends_pack_alike(stamp: Stamp, reference: Tick) {
  require is_valid(stamp, reference)

  spec first = first_tick(stamp, reference)
  spec last = last_tick(stamp, reference)
  claim first <= last <= reference
  claim pack(first, reference) == stamp and pack(last, reference) == stamp

  only_one_span_has(first, stamp, pack(first, reference), reference)
  only_one_span_has(last, stamp, pack(last, reference), reference)
}

// The newest 16 ticks each have a stamp to themselves.
pub proof fn newest_are_exact(tick: Tick, reference: Tick) {
  require tick <= reference

  spec first = first_tick(pack(tick, reference), reference)
  spec last = last_tick(pack(tick, reference), reference)
  claim first == last or reference - last >= 16
}
