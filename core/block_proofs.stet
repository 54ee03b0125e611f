// The lemmas behind the claims in block.stet.

part of block

proof fn outer_covers_both(side: Side, a: u8, b: u8, reference: Tick) {
  require is_valid(a, reference), is_valid(b, reference)

  spec outer = side.bound(side.outer(a, b), reference)
  claim side.covers(outer, side.bound(a, reference))
    and side.covers(outer, side.bound(b, reference))

  if a < b < blank { stamps.larger_is_older(a, b, reference) }
  if b < a < blank { stamps.larger_is_older(b, a, reference) }
}

// Choosing between two cells gives what choosing between their exact ticks would.
proof fn outer_is_furthest(side: Side, reference: Tick) {
  claim every a: Tick?, b: Tick? {
    if Side.last.covers(reference, a) and Side.last.covers(reference, b) {
      side.outer(cell_for(a, reference), cell_for(b, reference))
        == cell_for(side.furthest(a, b), reference)
    }
  } by {
    spec ours = cell_for(a, reference)
    spec theirs = cell_for(b, reference)
    if ours < theirs < blank { stamps.larger_is_older(ours, theirs, reference) }
    if theirs < ours < blank { stamps.larger_is_older(theirs, ours, reference) }
  }
}

// A cell that holds nothing further than a tick gives a bound that's close to it.
pub proof fn cell_is_close(
  block: Block,
  side: Side,
  slot: Slot,
  exact: Tick?,
  tick: Tick,
  now: Tick,
) {
  require block.holds(slot, exact), side.covers(tick, exact), block.reference <= now
  claim side.is_close(block.cell_bound(side, slot), tick, now)

  if exact is some(held) { stamps.error_is_small(held, block.reference) }
}
