// The table behind both LastSeen and FirstSeen. It hashes each key to a few cells of one block.
//
// The claims here and in block.stet compare things in three ways, from the loosest to the tightest:
//
// - `allows` is about answers. A bound allows a tick if a report could have been made then.
// - `includes` is about contents. A table includes another, or a report, if taking that in would
//   change nothing. It then allows all that the other does, by the lemma `including_is_safe`.
// - `holds` is about history. A table holds a list of reports if it's exactly what model.stet makes
//   of them. This shows that times don't creep, but it needn't survive a resize or a shift.
//
// Five more terms use those to say what one kind of change leaves. A table's `is_merge_of`,
// `is_copy_of` and `is_after_reports` say that it includes what went into it, and nothing more.
// `is_after_write` and `is_shift_of` say what each of its cells holds.

part table_proofs, size_proofs, share_proofs, shift_proofs

import bytes { Bytes }
import splitmix
import xxh
import ./block { Block, Side, Slot, Slots, cells_per_key, lane_size, place_count }
import ./model { Layout }
import ./overlap { overlapping, overlaps }
import ./ticks { Steps, Tick }

const block_bytes = 64

// How many reports ahead a batch asks for a block, so that it's in the cache when its turn comes.
const lookahead = 12

pub type ByteCount = Size where it >= block_bytes

// A share in millionths.
pub type Share = Int where 0 <= it <= whole_share

pub const whole_share = 1_000_000

pub type Table { pub readonly side: Side, pub readonly seed: u64, blocks: List<Block> }
  where blocks.size > 0

pub Table is Bytes, Equal

pub data Report { key: [u8], at: Moment }

// Why two tables can't be merged. Either way, a key's cells aren't in the same place in both.
pub type Mismatch = different_sizes | different_seeds

pub Mismatch is Shown {
  fn text(self) -> Text {
    match self {
      :different_sizes => "tables of different sizes can't be merged"
      :different_seeds => "tables with different seeds can't be merged"
    }
  }
}

// Why a table can't be shifted. Rounding the offset would hide a choice that's the user's to make.
pub data UnevenOffset {}

pub UnevenOffset is Shown {
  fn text(self) -> Text {
    "a table can only be shifted by a whole number of five-minute steps"
  }
}

pub fn Table.new(side: Side, size: ByteCount, seed: u64) -> Table {
  claim result.side == side and result.seed == seed
  claim result.size_in_bytes() == size / block_bytes * block_bytes
  claim every key: [u8] { result.bound(key) is none }
  claim result.holds([])
  claim every upper: Table {
    upper.includes(result) == (upper.side == side and upper.seed == seed)
  }

  Table { side, seed, blocks: List.filled(size / block_bytes, Block.new()) }
}

pub fn Table.size_in_bytes(self) -> Int { @blocks.size * block_bytes }

pub fn Table.report(edit self, key: [u8], at: Moment) {
  claim @allows(key, at)
  claim every earlier: [Report] {
    if (old self).holds(earlier) { @holds(earlier + [Report { key, at }]) }
  } by {
    one_more(old self, self, earlier, Report { key, at })
  }

  claim @is_after_reports(old self, [Report { key, at }])

  @report_hash(hash_of(key, @seed), at)
}

pub fn Table.report_all(edit self, reports: [Report]) {
  claim every report in reports { @allows(report.key, report.at) }
  claim every earlier: [Report] {
    if (old self).holds(earlier) { @holds(earlier + reports) }
  }

  claim @is_after_reports(old self, reports)

  hashes = reports.map(report => hash_of(report.key, @seed))
  for i, report in reports {
    invariant @is_after_reports(old self, reports[..i])

    // So far, it's the table that these reports would give one at a time.
    invariant every earlier: [Report] {
      if (old self).holds(earlier) { @holds(earlier + reports[..i]) }
    }

    spec was = self
    if hashes.get(i + lookahead) is some(hash) { @blocks.prefetch(index_of(hash, @blocks.size)) }
    @report_hash(hashes[i], report.at)
    prove every earlier: [Report] {
      if (old self).holds(earlier) { @holds(earlier + reports[..i + 1]) }
    } by {
      one_more(was, self, earlier + reports[..i], report)
    }
  }
}

fn Table.report_hash(edit self, hash: u64, at: Moment) {
  claim @side.allows(@bound_of_hash(hash), ticks.containing(at))
  claim @is_after_write(old self, hash, ticks.containing(at))
  claim @includes(old self) and every upper: Table {
    if upper.divides(self) {
      upper.includes(self)
        == (upper.includes(old self) and upper.includes_hash(hash, ticks.containing(at)))
    }
  } by {
    reporting_adds(self, old self, hash, ticks.containing(at))
  }

  @blocks[index_of(hash, @blocks.size)].report(@side, slots_of(hash), ticks.containing(at))
}

// `absorb` would give the same table, but this loop needn't work out which blocks overlap, and
// takes a fifth less time. Pairing the blocks off is also what shows that the result `holds` its
// reports.
pub fn Table.merge(edit self, other: Table) fails Mismatch {
  proved require @side == other.side
  claim succeeds == (old @size_in_bytes() == other.size_in_bytes() and old @seed == other.seed)
  claim every ours: [Report], theirs: [Report] {
    if succeeds and (old self).holds(ours) and other.holds(theirs) { @holds(ours + theirs) }
  } by {
    both_merged(old self, other, self, ours, theirs)
  }

  claim if succeeds { @is_merge_of(old self, other) } else { identical(self, old self) } by {
    if succeeds { merging_absorbs(self, old self, other) }
  }

  if @blocks.size != other.blocks.size { fail :different_sizes }
  if @seed != other.seed { fail :different_seeds }
  for index, block in other.blocks { @blocks[index].merge(@side, block) }
}

pub fn Table.merge_any_size(edit self, other: Table) fails Mismatch {
  proved require @side == other.side
  claim succeeds == (old @seed == other.seed)
  claim if succeeds { @is_merge_of(old self, other) } else { identical(self, old self) }
  claim if succeeds { @newest() == ticks.later(old @newest(), other.newest()) }

  if @seed != other.seed { fail :different_seeds }
  @absorb(other)
}

pub fn Table.resized(self, size: ByteCount) -> Table {
  claim result.size_in_bytes() == size / block_bytes * block_bytes
  claim result.is_copy_of(self) and result.newest() == @newest()

  var resized = Table.new(@side, size, @seed)
  resized.absorb(self)
  resized
}

// A key's slots don't depend on the table's size. So each block only has to take in the other
// table's blocks that it can share keys with.
fn Table.absorb(edit self, other: Table) {
  proved require @side == other.side and @seed == other.seed
  claim @is_merge_of(old self, other) by { absorbing_merges(self, old self, other) }
  claim @newest() == ticks.later(old @newest(), other.newest()) by {
    absorbing_keeps_newest(self, old self, other)
  }

  for index in 0..@blocks.size { absorb_into(edit @blocks[index], index, @blocks.size, other) }
}

fn absorb_into(edit target: Block, index: Size, count: Size, other: Table) {
  proved require index < count
  claim has_absorbed(target, old target, index, count, other)

  (from, to) = overlapping(index, count, other.blocks.size)
  for source in from..to {
    invariant every upper: Block {
      upper.includes(other.side, target)
        == (upper.includes(other.side, old target)
          and every j in from..source { upper.includes(other.side, other.blocks[j]) })
    }

    target.merge(other.side, other.blocks[source])
  }
}

pub fn Table.shift(edit self, offset: Duration) fails UnevenOffset {
  claim succeeds == (ticks.steps_in(offset) is not none)
  claim @side == old @side and @layout() == old @layout()
  claim if ticks.steps_in(offset) is some(steps) and steps != 0 {
    @is_shift_of(old self, steps)
  } else {
    identical(self, old self)
  }

  steps = ticks.steps_in(offset) else fail UnevenOffset {}

  // Even no steps would pull in a tick from beyond the ends of time, which forged bytes can have.
  if steps == 0 { return }
  for index in 0..@blocks.size { @blocks[index].shift(@side, steps) }
}

// Returns the furthest tick toward the table's side at which the key could have been reported.
pub fn Table.bound(self, key: [u8]) -> Tick? { @bound_of_hash(hash_of(key, @seed)) }

fn Table.bound_of_hash(self, hash: u64) -> Tick? {
  @blocks[index_of(hash, @blocks.size)].bound(@side, slots_of(hash))
}

// Returns the tick of the newest report, or none if there are no reports.
pub fn Table.newest(self) -> Tick? {
  claim every reports: [Report] {
    if @holds(reports) { model.is_newest(result, reports) }
  } by {
    references_bound_reports(self, reports)
  }

  claim every block in @blocks { block.reference <= (result else 0) }
  claim if result is some(tick) {
    tick > 0 and any block in @blocks { block.reference == tick }
  }

  var newest: Tick = 0
  for index, block in @blocks {
    invariant every i in 0..index { @blocks[i].reference <= newest }
    invariant newest == 0 or any i in 0..index { @blocks[i].reference == newest }

    newest = max(newest, block.reference)
  }

  // A block's reference is 0 until its first report, and no Moment's tick is that early.
  if newest == 0 { none } else { newest }
}

// Returns the share of places whose bound allows for a tick, rounded up.
pub fn Table.hidden_share(self, tick: Tick) -> Share {
  claim (result - 1) * @place_total()
    < 1_000_000 * @places_allowing(tick)
    <= result * @place_total()
  claim if result == 0 {
    every key: [u8] { not @side.allows(@bound(key), tick) }
  } by {
    no_place_no_key(self, tick)
  }

  var hidden: i128 = 0
  for index, block in @blocks {
    invariant hidden == @blocks[..index].sum(each => each.places_allowing(@side, tick))

    hidden += block.hidden_places(@side, tick)
  }

  Int(i128(whole_share).mul_div(hidden, i128(@blocks.size) * place_count, :ceiling) else never)
}

// Saved tables depend on this function, index_of and slots_of. If one of them changed, an old table
// would look in the wrong cells, and call a busy key idle.
fn hash_of(key: [u8], seed: u64) -> u64 { xxh.xxh64(key, seed) }

fn index_of(hash: u64, block_count: Size) -> Size {
  proved require block_count > 0
  claim result < block_count

  Int(hash.mul_high(u64(block_count)))
}

fn slots_of(hash: u64) -> Slots {
  // The keys in a block share the top of their hash, so it's mixed again.
  mixed = splitmix.mix(hash)

  var slots: Slots = [0; cells_per_key]
  for lane in 0..cells_per_key {
    fraction = Int(u16.wrap(mixed >> (16 * lane)))
    slots[lane] = lane * lane_size + ((fraction * lane_size) >> 16)
  }

  slots
}

// Whether a key's cells allow for a report at a moment.
pub spec fn Table.allows(self, key: [u8], at: Moment) -> Bool {
  @side.allows(@bound(key), ticks.containing(at))
}

// How many places a key can have.
spec fn Table.place_total(self) -> Int { @blocks.size * 15 * 15 * 15 * 15 }

// How many of those allow for a tick.
spec fn Table.places_allowing(self, tick: Tick) -> Int {
  @blocks.sum(each => each.places_allowing(@side, tick))
}

// Whether merging another table into this one would add nothing. Their sizes may differ.
pub spec fn Table.includes(self, other: Table) -> Bool {
  opaque

  claim if result { @side == other.side and @seed == other.seed }

  @side == other.side and @seed == other.seed and every i in 0..@blocks.size {
    every j in 0..other.blocks.size {
      if overlaps(i, @blocks.size, j, other.blocks.size) {
        @blocks[i].includes(@side, other.blocks[j])
      }
    }
  }
}

// Whether making a report to this table would add nothing.
pub spec fn Table.includes_report(self, report: Report) -> Bool {
  @includes_hash(hash_of(report.key, @seed), ticks.containing(report.at))
}

spec fn Table.includes_hash(self, hash: u64, tick: Tick) -> Bool {
  opaque
  @blocks[index_of(hash, @blocks.size)].includes_report(@side, slots_of(hash), tick)
}

// Whether another table's size is a whole multiple of this one's.
pub spec fn Table.divides(self, other: Table) -> Bool {
  overlap.divides(@blocks.size, other.blocks.size)
}

// Whether a table has the first one's size, and includes both. It has nothing more, as far as a
// table whose size divides its own can tell. If the second one's size does, no table can tell.
pub spec fn Table.is_merge_of(self, a: Table, b: Table) -> Bool {
  @blocks.size == a.blocks.size and @includes(a) and @includes(b) and every upper: Table {
    if upper.divides(self) or b.divides(self) {
      upper.includes(self) == (upper.includes(a) and upper.includes(b))
    }
  }
}

// Whether a table includes another, and in the same sense, has nothing more.
pub spec fn Table.is_copy_of(self, other: Table) -> Bool {
  @includes(other) and every upper: Table {
    if upper.divides(self) or other.divides(self) { upper.includes(self) == upper.includes(other) }
  }
}

// Whether a table is an earlier one with some reports added, and in the same sense, nothing more.
pub spec fn Table.is_after_reports(self, was: Table, reports: [Report]) -> Bool {
  @blocks.size == was.blocks.size and @includes(was) and every upper: Table {
    if upper.divides(self) {
      upper.includes(self)
        == (upper.includes(was) and every report in reports { upper.includes_report(report) })
    }
  }
}

pub spec fn Table.layout(self) -> Layout { Layout { seed: @seed, block_count: @blocks.size } }

// Whether a table has these reports and no others. Each block counts from its newest report, and
// each cell has the furthest tick that was reported to it, packed once.
pub spec fn Table.holds(self, reports: [Report]) -> Bool {
  opaque
  every index, block in @blocks {
    block.reference == @layout().newest(reports, index) and every slot: Slot {
      block.holds(slot, @layout().furthest(@side, reports, index, slot))
    }
  }
}

// Whether a table is an earlier one with a tick written to a hash's cells, and no other change.
spec fn Table.is_after_write(self, was: Table, hash: u64, tick: Tick) -> Bool {
  opaque
  @side == was.side and @layout() == was.layout() and every index, block in @blocks {
    if index == index_of(hash, @blocks.size) {
      block.is_after_write(@side, was.blocks[index], slots_of(hash), tick)
    } else {
      block == was.blocks[index]
    }
  }
}

// Whether each block is a shift of an earlier table's.
pub spec fn Table.is_shift_of(self, was: Table, steps: Steps) -> Bool {
  opaque
  @side == was.side
    and @layout() == was.layout()
    and every index, block in @blocks { block.is_shift_of(@side, was.blocks[index], steps) }
}

// Returns the tick of the newest report in a key's block, or 0 if it has none.
pub spec fn Table.reference_of(self, key: [u8]) -> Tick {
  @blocks[index_of(hash_of(key, @seed), @blocks.size)].reference
}
