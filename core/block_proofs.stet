// The lemmas behind the claims in block.stet.

part of block

proof fn outer_allows_both(side: Side, a: u8, b: u8, reference: Tick) {
  require is_valid(a, reference), is_valid(b, reference)

  spec outer = side.bound(side.outer(a, b), reference)
  claim side.allows(outer, side.bound(a, reference))
    and side.allows(outer, side.bound(b, reference))

  if a < b < blank { stamps.larger_is_older(a, b, reference) }
  if b < a < blank { stamps.larger_is_older(b, a, reference) }
}

// Choosing between two cells gives what choosing between their exact ticks would.
proof fn outer_is_furthest(side: Side, reference: Tick) {
  claim every a: Tick?, b: Tick? {
    if ticks.is_no_earlier(reference, a) and ticks.is_no_earlier(reference, b) {
      side.outer(cell_for(a, reference), cell_for(b, reference))
        == cell_for(side.furthest(a, b), reference)
    }
  } by {
    spec ours = cell_for(a, reference)
    spec theirs = cell_for(b, reference)
    if ours < theirs < blank { stamps.larger_is_older(ours, theirs, reference) }
    if theirs < ours < blank { stamps.larger_is_older(theirs, ours, reference) }
  }
}

// A cell that holds nothing further than a tick gives a bound that's close to it.
pub proof fn cell_is_close(
  block: Block,
  side: Side,
  slot: Slot,
  exact: Tick?,
  tick: Tick,
  now: Tick,
) {
  require block.holds(slot, exact), side.allows(tick, exact), block.reference <= now
  claim side.is_close(block.cell_bound(side, slot), tick, now)

  if exact is some(held) { stamps.error_is_small(held, block.reference) }
}

// Any cell, even a forged one, is what packing its own bound would give.
proof fn holds_its_bound(block: Block, side: Side, slot: Slot) {
  claim block.holds(slot, block.cell_bound(side, slot))

  if block.cells[slot] != blank { stamps.ends_pack_alike(block.cells[slot], block.reference) }
}

// A later block that allows for a cell's exact tick allows for its rounded bound too.
proof fn rounding_adds_nothing(block: Block, side: Side, slot: Slot, exact: Tick?, upper: Block) {
  require block.holds(slot, exact), block.reference <= upper.reference
  claim side.allows(upper.cell_bound(side, slot), block.cell_bound(side, slot))
    == side.allows(upper.cell_bound(side, slot), exact)

  if exact is some(tick) and upper.cells[slot] != blank {
    spec theirs = upper.cells[slot]
    spec ours = stamps.repack(block.cells[slot], block.reference, upper.reference)
    if ours < theirs { stamps.larger_is_older(ours, theirs, upper.reference) }
    if theirs < ours { stamps.larger_is_older(theirs, ours, upper.reference) }
  }
}

pub proof fn report_adds_no_more(
  side: Side,
  was: Block,
  block: Block,
  slots: Slots,
  tick: Tick,
  upper: Block,
) {
  require block.is_after_write(side, was, slots, tick)
  claim upper.includes(side, block)
    == (upper.includes(side, was) and upper.includes_report(side, slots, tick))

  prove every slot in 0..cell_count {
    if upper.reference >= block.reference {
      bound = upper.cell_bound(side, slot)
      side.allows(bound, block.cell_bound(side, slot))
        == (side.allows(bound, was.cell_bound(side, slot))
          and (not slots.has(slot) or side.allows(bound, tick)))
    }
  } by {
    spec ours = was.cell_bound(side, slot)
    holds_its_bound(was, side, slot)
    spec exact = if slots.has(slot) { side.furthest(ours, tick) } else { ours }
    rounding_adds_nothing(block, side, slot, exact, upper)
  }
}

pub proof fn merge_adds_no_more(side: Side, a: Block, b: Block, merged: Block, upper: Block) {
  require merged.is_merge_of(side, a, b)
  claim upper.includes(side, merged) == (upper.includes(side, a) and upper.includes(side, b))

  prove every slot in 0..cell_count {
    if upper.reference >= merged.reference {
      bound = upper.cell_bound(side, slot)
      side.allows(bound, merged.cell_bound(side, slot))
        == (side.allows(bound, a.cell_bound(side, slot))
          and side.allows(bound, b.cell_bound(side, slot)))
    }
  } by {
    holds_its_bound(a, side, slot)
    spec exact = side.furthest(a.cell_bound(side, slot), b.cell_bound(side, slot))
    rounding_adds_nothing(merged, side, slot, exact, upper)
  }
}

pub proof fn includes_itself(side: Side, block: Block) { claim block.includes(side, block) }

pub proof fn including_carries_over(side: Side, a: Block, b: Block, c: Block) {
  require a.includes(side, b), b.includes(side, c)
  claim a.includes(side, c)
}

pub proof fn equal_if_each_includes(side: Side, a: Block, b: Block) {
  require a.includes(side, b), b.includes(side, a)
  claim a == b

  prove every slot in 0..cell_count { a.cells[slot] == b.cells[slot] } by {
    holds_its_bound(a, side, slot)
  }
}

// Comparing a cell with a tick's stamp tells whether its bound allows for that tick.
proof fn cell_by_stamp(block: Block, side: Side, slot: Slot, tick: Tick) {
  spec cell = block.cells[slot]
  spec stamp = stamps.pack(min(tick, block.reference), block.reference)
  claim side.allows(block.cell_bound(side, slot), tick) == match side {
    :first => stamp <= cell < blank
    :last => tick <= block.reference and cell <= stamp
  }

  if cell < stamp { stamps.larger_is_older(cell, stamp, block.reference) }
  if stamp < cell < blank { stamps.larger_is_older(stamp, cell, block.reference) }
}

proof fn cells_by_stamp(block: Block, side: Side, tick: Tick) {
  spec stamp = stamps.pack(min(tick, block.reference), block.reference)
  claim every lane: Lane {
    block.cells_allowing(side, tick, lane) == match side {
      :first => block.count_in_lane(lane, stamp, blank - 1)
      :last => if tick > block.reference { 0 } else { block.count_in_lane(lane, 0, stamp) }
    }
  } by {
    prove every slot in 0..cell_count {
      side.allows(block.cell_bound(side, slot), tick) == match side {
        :first => stamp <= block.cells[slot] < blank
        :last => tick <= block.reference and block.cells[slot] <= stamp
      }
    } by {
      cell_by_stamp(block, side, slot, tick)
    }
  }
}

pub proof fn including_hides_as_much(side: Side, a: Block, b: Block, tick: Tick) {
  require a.includes(side, b)
  claim a.places_allowing(side, tick) >= b.places_allowing(side, tick)

  prove every lane: Lane {
    a.cells_allowing(side, tick, lane) >= b.cells_allowing(side, tick, lane)
  }

  larger_factors(
    a.cells_allowing(side, tick, 0),
    a.cells_allowing(side, tick, 1),
    a.cells_allowing(side, tick, 2),
    a.cells_allowing(side, tick, 3),
    b.cells_allowing(side, tick, 0),
    b.cells_allowing(side, tick, 1),
    b.cells_allowing(side, tick, 2),
    b.cells_allowing(side, tick, 3),
  )
}

proof fn larger_factors(a: Int, b: Int, c: Int, d: Int, p: Int, q: Int, r: Int, s: Int) {
  require 0 <= p <= a, 0 <= q <= b, 0 <= r <= c, 0 <= s <= d
  claim p * q * r * s <= a * b * c * d
}

// A key whose bound allows for a tick is in one of the places that are counted.
pub proof fn key_is_counted(block: Block, side: Side, slots: Slots, tick: Tick) {
  require every lane in 0..4 { 15 * lane <= slots[lane] < 15 * lane + 15 }
  require side.allows(block.bound(side, slots), tick)
  claim block.places_allowing(side, tick) >= 1

  prove every lane: Lane { block.cells_allowing(side, tick, lane) >= 1 } by {
    prove range_list(15 * lane, 15 * lane + 15)[slots[lane] - 15 * lane] == slots[lane]
  }
}

proof fn cell_rounds(block: Block, side: Side, slot: Slot, exact: Tick?) {
  require block.holds(slot, exact)
  claim side.rounds(block.cell_bound(side, slot), exact, block.reference)

  if exact is some(tick) {
    stamps.error_is_small(tick, block.reference)
    stamps.newest_are_exact(tick, block.reference)
  }
}

// A shift keeps the cells in order, so it does to a key's bound what it does to each cell's.
pub proof fn bound_shifts(block: Block, side: Side, was: Block, steps: Steps, slots: Slots) {
  require block.is_shift_of(side, was, steps)
  claim if was.reference == 0 {
    block.bound(side, slots) == was.bound(side, slots) and (was.bound(side, slots) else 0) == 0
  } else {
    side.rounds(block.bound(side, slots), shifted(was.bound(side, slots), steps), block.reference)
  }

  if was.reference != 0 {
    prove every slot in slots {
      exact = shifted(was.cell_bound(side, slot), steps)
      side.rounds(block.cell_bound(side, slot), exact, block.reference)
    } by {
      cell_rounds(block, side, slot, shifted(was.cell_bound(side, slot), steps))
    }
  }
}
