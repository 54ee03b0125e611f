// The lemmas behind the claims in stamps.stet.

part of stamps

proof fn span_is_narrow(stamp: Stamp, reference: Tick) {
  require is_valid(stamp, reference)

  spec width = last_tick(stamp, reference) - first_tick(stamp, reference)
  claim width == 0 or 0 < 7 * width < reference - last_tick(stamp, reference)
}

// All the ticks that share a stamp still share one at any later reference.
proof fn whole_span_moves(stamp: Stamp, tick: Tick, from: Tick, to: Tick) {
  require is_valid(stamp, from), from <= to
  require first_tick(stamp, from) <= tick <= last_tick(stamp, from), tick <= from
  claim pack(first_tick(stamp, from), to) == pack(tick, to)

  only_one_span_has(tick, stamp, pack(tick, from), from)
  stamp_grows_with_age(tick, from, to)
  first_tick_rounds_down(tick, stamp, from)
  first_tick_rounds_down(tick, pack(tick, to), to)
  coarser_rounds_lower(tick, level_of(stamp), level_of(pack(tick, to)))

  spec first = first_tick(stamp, from)
  only_one_span_has(first, pack(first, to), pack(tick, to), to)
}

proof fn only_one_span_has(tick: Tick, a: Stamp, b: Stamp, reference: Tick) {
  require is_valid(a, reference), first_tick(a, reference) <= tick <= last_tick(a, reference)
  require is_valid(b, reference), first_tick(b, reference) <= tick <= last_tick(b, reference)
  claim a == b

  if a < b { larger_is_older(a, b, reference) }
  if b < a { larger_is_older(b, a, reference) }
}

proof fn stamp_grows_with_age(tick: Tick, from: Tick, to: Tick) {
  require tick <= from <= to
  claim pack(tick, from) <= pack(tick, to)

  if pack(tick, to) < pack(tick, from) {
    spec newer = pack(tick, to)
    newer_is_valid(newer, pack(tick, from), from)
    larger_is_older(newer, pack(tick, from), from)
  }
}

proof fn newer_is_valid(newer: Stamp, older: Stamp, reference: Tick) {
  require is_valid(older, reference), newer <= older
  claim is_valid(newer, reference)
}

proof fn first_tick_rounds_down(tick: Tick, stamp: Stamp, reference: Tick) {
  require is_valid(stamp, reference)
  require first_tick(stamp, reference) <= tick <= last_tick(stamp, reference)

  spec level = level_of(stamp)
  claim first_tick(stamp, reference) == (tick >> level) << level
}

proof fn coarser_rounds_lower(tick: Tick, fine: u32, coarse: u32) {
  require fine <= coarse < 32
  claim (tick >> coarse) << coarse <= (tick >> fine) << fine
}
