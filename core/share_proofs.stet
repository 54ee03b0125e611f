// The lemmas behind the claims about the hidden share.

part of table

pub proof fn including_hides_as_much(table: Table, other: Table) {
  require table.includes(other)
  claim every tick: Tick { table.hidden_share(tick) >= other.hidden_share(tick) } by {
    more_places_for_each_block(table, other, tick)
    rounding_keeps_order(
      table.hidden_share(tick),
      table.places_allowing(tick),
      table.blocks.size,
      other.hidden_share(tick),
      other.places_allowing(tick),
      other.blocks.size,
    )
  }
}

proof fn more_places_for_each_block(table: Table, other: Table, tick: Tick) {
  require table.includes(other)
  claim table.places_allowing(tick) * other.blocks.size
    >= other.places_allowing(tick) * table.blocks.size

  spec ours = table.blocks.map(each => each.places_allowing(table.side, tick))
  spec theirs = other.blocks.map(each => each.places_allowing(other.side, tick))
  prove every i in 0..ours.size {
    every j in 0..theirs.size {
      if overlaps(i, ours.size, j, theirs.size) { ours[i] >= theirs[j] }
    }
  } by {
    block.including_hides_as_much(table.side, table.blocks[i], other.blocks[j], tick)
  }

  overlap.mean_is_as_high(ours, theirs)
}

proof fn rounding_keeps_order(ours: Int, a: Int, n: Int, theirs: Int, b: Int, m: Int) {
  require n > 0, m > 0, a * m >= b * n
  require 1_000_000 * a <= ours * n * 50_625, (theirs - 1) * m * 50_625 < 1_000_000 * b
  claim ours >= theirs

  mul_monotonic(1_000_000 * a, ours * n * 50_625, m)
}

proof fn no_place_no_key(table: Table, tick: Tick) {
  require table.places_allowing(tick) <= 0
  claim every key: [u8] { not table.side.allows(table.bound(key), tick) } by {
    spec hash = hash_of(key, table.seed)
    spec home = table.blocks[index_of(hash, table.blocks.size)]
    if table.side.allows(table.bound(key), tick) {
      block.key_is_counted(home, table.side, slots_of(hash), tick)
    }
  }
}
