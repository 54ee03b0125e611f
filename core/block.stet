// A block is one cache line of a table: 60 cells, and the reference that their stamps count back
// from. All of a key's cells are in one block, so a report or a query touches nothing else.
//
// The top of table.stet explains the terms that the claims use. They mean the same of a block, but
// its `holds` is about one cell, and its `is_merge_of` says what each cell holds.

part block_proofs

import bytes { Bytes }
import ./stamps
import ./ticks { Steps, Tick }

pub const cell_count = 60
pub const cells_per_key = 4

// Each of a key's cells is in a different lane of its block, so no two of them are the same.
pub const lane_size = cell_count / cells_per_key

// A place is one cell from each lane, and every key has one.
pub const place_count = lane_size.pow(cells_per_key)

pub type Lane = Int where 0 <= it < cells_per_key
pub type Slot = Int where 0 <= it < cell_count
pub type Slots = [Slot; cells_per_key]

// Which end of its keys' histories a table keeps.
pub type Side = first | last

// A cell holds a stamp, or this if nothing has been written to it. No stamp is this large.
const blank: u8 = 255

pub type Block { pub readonly reference: Tick, cells: [u8; cell_count] }
  claim every cell in @cells { is_valid(cell, @reference) }

pub Block is Bytes, Equal

pub fn Block.new() -> Block {
  claim every side: Side, slot: Slot { result.cell_bound(side, slot) is none }
  claim result.reference == 0 and every slot: Slot { result.holds(slot, none) }
  claim every side: Side, upper: Block { upper.includes(side, result) }

  Block { reference: 0, cells: [blank; cell_count] }
}

// Writes a tick to some cells, and first advances the reference if the tick is later.
pub fn Block.report(edit self, side: Side, slots: Slots, tick: Tick) {
  claim every slot in slots { side.allows(@cell_bound(side, slot), tick) }
  claim @includes(side, old self)
  claim @is_after_write(side, old self, slots, tick)

  if tick > @reference { @advance(tick) }
  spec advanced = self
  stamp = stamps.pack(tick, @reference)
  for i, slot in slots {
    invariant every done in slots[..i] { side.allows(@cell_bound(side, done), tick) }
    invariant every other: Slot {
      was = advanced.cells[other]
      @cells[other] == if slots[..i].has(other) { side.outer(was, stamp) } else { was }
    }

    @write(side, slot, stamp)
  }

  proof outer_is_furthest(side, @reference)
}

inline fn Block.write(edit self, side: Side, slot: Slot, cell: u8) {
  proved require is_valid(cell, @reference)
  claim @reference == old @reference and @includes(side, old self)
  claim side.allows(@cell_bound(side, slot), side.bound(cell, @reference))
  claim every other: Slot {
    was = (old @cells)[other]
    @cells[other] == if other == slot { side.outer(was, cell) } else { was }
  }

  proof outer_allows_both(side, @cells[slot], cell, @reference)
  @cells[slot] = side.outer(@cells[slot], cell)
}

// Adds all that another block knows, at the later of their two references.
pub fn Block.merge(edit self, side: Side, other: Block) {
  claim @includes(side, old self) and @includes(side, other)
  claim @is_merge_of(side, old self, other)
  claim every upper: Block {
    upper.includes(side, self) == (upper.includes(side, old self) and upper.includes(side, other))
  } by {
    merge_adds_no_more(side, old self, other, self, upper)
  }

  var aligned = other
  if @reference < aligned.reference { @advance(aligned.reference) }
  if aligned.reference < @reference { aligned.advance(@reference) }
  spec advanced = self
  for slot in 0..cell_count {
    invariant every each: Slot {
      was = advanced.cells[each]
      @cells[each] == if each < slot { side.outer(was, aligned.cells[each]) } else { was }
    }

    @write(side, slot, aligned.cells[slot])
  }

  proof outer_is_furthest(side, @reference)
}

// Moves the reference and every cell's bound. Spans don't move with them, so a bound that's older
// than the newest 16 ticks may be rounded again.
pub fn Block.shift(edit self, side: Side, steps: Steps) {
  claim @is_shift_of(side, old self, steps)

  if @reference == 0 { return }  // It has had no reports, and has to stay like a new block.

  to = ticks.shifted(@reference, steps)
  for slot in 0..cell_count {
    invariant every each: Slot {
      @cells[each]
        == if each < slot {
          cell_for(shifted((old self).cell_bound(side, each), steps), to)
        } else {
          (old @cells)[each]
        }
    }

    bound = side.bound(@cells[slot], @reference) else continue
    proof stamps.ends_pack_alike(@cells[slot], @reference)
    @cells[slot] = stamps.pack(ticks.shifted(bound, steps), to)
  }

  @reference = to
}

// Returns the tightest bound that any of these cells gives, or none if one of them is blank.
pub fn Block.bound(self, side: Side, slots: Slots) -> Tick? {
  claim every slot in slots { side.allows(@cell_bound(side, slot), result) }
  claim any slot in slots { result == @cell_bound(side, slot) }

  // This has no branch on a cell's age, so the processor can overlap one query with the next.
  var newest = @cells[slots[0]], oldest = newest
  for i, slot in slots {
    invariant every done in slots[..i] { newest <= @cells[done] <= oldest }

    newest = min(newest, @cells[slot])
    oldest = max(oldest, @cells[slot])
  }

  if oldest == blank { return none }
  tightest = if side is :first { newest } else { oldest }
  prove every slot in slots {
    side.allows(@cell_bound(side, slot), side.bound(tightest, @reference))
  } by {
    outer_allows_both(side, @cells[slot], tightest, @reference)
  }

  side.bound(tightest, @reference)
}

// Returns how many places have a bound that allows for a tick.
pub fn Block.hidden_places(self, side: Side, tick: Tick) -> Int {
  claim 0 <= result <= place_count
  claim result == @places_allowing(side, tick) by { cells_by_stamp(self, side, tick) }

  if side is :last and tick > @reference { return 0 }

  // Packing the tick once is much faster than unpacking every cell.
  stamp = stamps.pack(min(tick, @reference), @reference)
  (low, high) = match side {
    :first => (stamp, blank - 1)
    :last => (u8(0), stamp)
  }

  @count_in_lane(0, low, high) * @count_in_lane(1, low, high) * @count_in_lane(2, low, high)
    * @count_in_lane(3, low, high)
}

inline fn Block.count_in_lane(self, lane: Lane, low: u8, high: u8) -> Int {
  claim 0 <= result <= lane_size

  @cells[lane * lane_size..(lane + 1) * lane_size].count(cell => low <= cell <= high)
}

pub fn Block.cell_bound(self, side: Side, slot: Slot) -> Tick? {
  side.bound(@cells[slot], @reference)
}

// Moves the reference forward, which coarsens the older stamps. In a large table, most reports do
// this.
simd fn Block.advance(edit self, to: Tick) {
  proved require to >= @reference
  claim @reference == to
  claim @includes(:first, old self) and @includes(:last, old self)
  claim every slot: Slot, exact: Tick? {
    if (old self).holds(slot, exact) { @holds(slot, exact) }
  } by {
    if exact is some(tick) { stamps.repacking_never_drifts(tick, old @reference, to) }
  }

  for slot in 0..cell_count {
    cell = @cells[slot]
    @cells[slot] = if cell == blank { blank } else { stamps.repack(cell, @reference, to) }
  }

  @reference = to
}

// A stamp stands for a span of ticks, and the side says which end of it is safe to report.
fn Side.bound(self, cell: u8, reference: Tick) -> Tick? {
  proved require is_valid(cell, reference)

  if cell == blank { return none }
  match self {
    :first => stamps.first_tick(cell, reference)
    :last => stamps.last_tick(cell, reference)
  }
}

// Returns whichever of two cells lies further toward this side.
inline fn Side.outer(self, a: u8, b: u8) -> u8 {
  if a == blank { return b }
  if b == blank { return a }
  match self {
    :first => max(a, b)
    :last => min(a, b)
  }
}

fn is_valid(cell: u8, reference: Tick) -> Bool { cell == blank or stamps.is_valid(cell, reference) }

// Whether a bound allows for a tick, or for all that another bound does. None allows for nothing.
pub spec fn Side.allows(self, bound: Tick?, other: Tick?) -> Bool {
  inner = other else return true
  outer = bound else return false
  match self {
    :first => outer <= inner
    :last => outer >= inner
  }
}

// Whether merging another block into this one would add nothing. This orders blocks, and a report
// or a merge gives the least block that includes what went into it.
pub spec fn Block.includes(self, side: Side, other: Block) -> Bool {
  opaque
  @reference >= other.reference and every slot in 0..cell_count {
    side.allows(@cell_bound(side, slot), other.cell_bound(side, slot))
  }
}

// Whether reporting a tick to these cells would add nothing.
pub spec fn Block.includes_report(self, side: Side, slots: Slots, tick: Tick) -> Bool {
  opaque
  @reference >= tick and every slot in slots { side.allows(@cell_bound(side, slot), tick) }
}

// How many ways there are to choose, in each lane, a cell that allows for a tick.
pub spec fn Block.places_allowing(self, side: Side, tick: Tick) -> Int {
  opaque

  claim result >= 0

  @cells_allowing(side, tick, 0) * @cells_allowing(side, tick, 1) * @cells_allowing(side, tick, 2)
    * @cells_allowing(side, tick, 3)
}

spec fn Block.cells_allowing(self, side: Side, tick: Tick, lane: Lane) -> Int {
  opaque

  claim 0 <= result <= 15

  range_list(15 * lane, 15 * lane + 15).count(slot => side.allows(@cell_bound(side, slot), tick))
}

// Returns whichever of two ticks lies further toward this side, if there is one.
pub spec fn Side.furthest(self, a: Tick?, b: Tick?) -> Tick? {
  if @allows(a, b) { a } else { b }
}

// Whether a bound overshoots a tick, if at all, by less than a seventh of that tick's age.
pub spec fn Side.is_close(self, bound: Tick?, tick: Tick, now: Tick) -> Bool {
  outer = bound else return true
  overshoot = match self {
    :first => tick - outer
    :last => outer - tick
  }

  overshoot <= 0 or 7 * overshoot < now - tick
}

// Whether a cell is just what packing this tick once would give, or for none, whether it's blank.
pub spec fn Block.holds(self, slot: Slot, exact: Tick?) -> Bool {
  ticks.is_no_earlier(@reference, exact) and @cells[slot] == cell_for(exact, @reference)
}

// Whether a block is an earlier one with a tick written to some cells, and no other change.
pub spec fn Block.is_after_write(self, side: Side, was: Block, slots: Slots, tick: Tick) -> Bool {
  @reference == max(was.reference, tick) and every slot: Slot, exact: Tick? {
    if was.holds(slot, exact) {
      @holds(slot, if slots.has(slot) { side.furthest(exact, tick) } else { exact })
    }
  }
}

// Whether each cell has the further of the ticks that two other blocks have there.
pub spec fn Block.is_merge_of(self, side: Side, a: Block, b: Block) -> Bool {
  @reference == max(a.reference, b.reference) and every slot: Slot, ours: Tick?, theirs: Tick? {
    if a.holds(slot, ours) and b.holds(slot, theirs) { @holds(slot, side.furthest(ours, theirs)) }
  }
}

// Whether each cell has an earlier block's bound, moved and then packed once.
pub spec fn Block.is_shift_of(self, side: Side, was: Block, steps: Steps) -> Bool {
  if was.reference == 0 { return self == was }
  @reference == ticks.shifted(was.reference, steps)
    and every slot: Slot { @holds(slot, shifted(was.cell_bound(side, slot), steps)) }
}

pub spec fn shifted(bound: Tick?, steps: Steps) -> Tick? { ticks.shifted(try bound, steps) }

// Whether a bound is an exact one, rounded toward this side no more than packing it once may.
pub spec fn Side.rounds(self, bound: Tick?, exact: Tick?, reference: Tick) -> Bool {
  tick = exact else return bound is none
  bound is some(outer)
    and @allows(outer, tick)
    and @is_close(outer, tick, reference)
    and (outer == tick or reference - max(outer, tick) >= 16)
}

spec fn cell_for(exact: Tick?, reference: Tick) -> u8 {
  if exact is some(tick) and tick <= reference { stamps.pack(tick, reference) } else { blank }
}
