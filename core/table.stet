// The table behind both LastSeen and FirstSeen. It hashes each key to a few cells of one block.

import splitmix
import xxh
import ./block { Block, Side, Slots, cell_count, cells_per_key }
import ./ticks { Tick }

const block_bytes = 64

// Each of a key's cells is in a different lane of its block, so no two of them are the same.
const lane_size = cell_count / cells_per_key

pub type ByteCount = Size where it >= block_bytes

pub type Table { pub readonly side: Side, pub readonly seed: u64, blocks: List<Block> }
  where blocks.size > 0

// Where a key's cells are.
data Place { index: Size, slots: Slots }

pub fn Table.new(side: Side, size: ByteCount, seed: u64) -> Table {
  claim result.side == side and result.seed == seed
  claim size - block_bytes < result.size_in_bytes() <= size
  claim every key: [u8] { result.bound(key) is none }

  Table { side, seed, blocks: List.filled(size / block_bytes, Block.new()) }
}

pub fn Table.size_in_bytes(self) -> Int { @blocks.size * block_bytes }

pub fn Table.report(edit self, key: [u8], at: Moment) {
  claim @side.covers(@bound(key), ticks.containing(at))
  claim @covers(old self)

  place = place_of(key, @seed, @blocks.size)
  @blocks[place.index].report(@side, place.slots, ticks.containing(at))
}

// Returns the furthest tick toward the table's side at which the key could have been reported.
pub fn Table.bound(self, key: [u8]) -> Tick? {
  place = place_of(key, @seed, @blocks.size)
  @blocks[place.index].bound(@side, place.slots)
}

fn place_of(key: [u8], seed: u64, block_count: Size) -> Place {
  proved require block_count > 0
  claim result.index < block_count

  hash = xxh.xxh64(key, seed)

  // The keys in a block share the top of their hash, so it's mixed again to choose the slots.
  mixed = splitmix.mix(hash)
  var slots: Slots = [0; cells_per_key]
  for lane in 0..cells_per_key {
    fraction = Int(u16.wrap(mixed >> (16 * lane)))
    slots[lane] = lane * lane_size + ((fraction * lane_size) >> 16)
  }

  Place { index: Int(hash.mul_high(u64(block_count))), slots }
}

// Whether a table is laid out like another, and allows for all that it does, for every key.
pub spec fn Table.covers(self, other: Table) -> Bool {
  @side == other.side
    and @seed == other.seed
    and @blocks.size == other.blocks.size
    and every key: [u8] { @side.covers(@bound(key), other.bound(key)) }
}
