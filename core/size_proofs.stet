// The lemmas behind resizing and merging across sizes. Tables of all sizes are ordered by
// `includes`, and each change gives the least table of its size that includes what went into it.

part of table

pub proof fn includes_itself(table: Table) {
  claim table.includes(table)

  prove every each in table.blocks { each.includes(table.side, each) } by {
    block.includes_itself(table.side, each)
  }
}

pub proof fn equal_if_each_includes(a: Table, b: Table) {
  require a.size_in_bytes() == b.size_in_bytes(), a.includes(b), b.includes(a)
  claim a == b

  prove every i in 0..a.blocks.size { a.blocks[i] == b.blocks[i] } by {
    block.equal_if_each_includes(a.side, a.blocks[i], b.blocks[i])
  }
}

pub proof fn including_carries_over(a: Table, b: Table, c: Table) {
  require a.includes(b), b.includes(c)
  claim a.includes(c)

  prove every i in 0..a.blocks.size {
    every j in 0..c.blocks.size {
      if overlaps(i, a.blocks.size, j, c.blocks.size) { a.blocks[i].includes(a.side, c.blocks[j]) }
    }
  } by {
    overlap.one_between(i, a.blocks.size, j, c.blocks.size, b.blocks.size)
    prove every k in 0..b.blocks.size {
      if overlaps(i, a.blocks.size, k, b.blocks.size)
          and overlaps(k, b.blocks.size, j, c.blocks.size) {
        a.blocks[i].includes(a.side, c.blocks[j])
      }
    } by {
      block.including_carries_over(a.side, a.blocks[i], b.blocks[k], c.blocks[j])
    }
  }
}

// A key's blocks in any two tables overlap.
proof fn blocks_of_a_key(hash: u64, n: Size, m: Size) {
  require n > 0, m > 0
  claim overlaps(index_of(hash, n), n, index_of(hash, m), m)

  overlap.sharing_a_fraction(Int(hash), 1 << 64, index_of(hash, n), n, index_of(hash, m), m)
}

pub proof fn including_is_safe(table: Table, other: Table) {
  require table.includes(other)
  claim every key: [u8] { table.side.allows(table.bound(key), other.bound(key)) } by {
    spec hash = hash_of(key, table.seed)
    blocks_of_a_key(hash, table.blocks.size, other.blocks.size)
    prove table.blocks[index_of(hash, table.blocks.size)].includes(
      table.side,
      other.blocks[index_of(hash, other.blocks.size)],
    )
  }
}

// Whether a block has taken in those blocks of another table that overlap it, and no more.
spec fn has_absorbed(now: Block, was: Block, index: Int, count: Int, other: Table) -> Bool {
  opaque
  (now.reference == was.reference
      or any source in other.blocks { source.reference == now.reference })
    and every upper: Block {
      upper.includes(other.side, now)
        == (upper.includes(other.side, was) and every j, source in other.blocks {
          if overlaps(index, count, j, other.blocks.size) { upper.includes(other.side, source) }
        })
    }
}

// Whether every block has done that.
spec fn Table.has_absorbed(self, was: Table, other: Table) -> Bool {
  @side == was.side == other.side
    and @seed == was.seed == other.seed
    and @blocks.size == was.blocks.size
    and every i in 0..@blocks.size {
      has_absorbed(@blocks[i], was.blocks[i], i, @blocks.size, other)
    }
}

proof fn absorbing_merges(table: Table, was: Table, other: Table) {
  require table.has_absorbed(was, other)
  claim table.is_merge_of(was, other)

  absorbing_includes(table, was, other)
  prove every upper: Table {
    if upper.includes(table) { upper.includes(was) and upper.includes(other) }
  } by {
    including_carries_over(upper, table, was)
  }

  prove every upper: Table {
    if (upper.divides(table) or other.divides(table))
        and upper.includes(was)
        and upper.includes(other) {
      upper.includes(table)
    }
  } by {
    absorbing_adds_no_more(table, was, other, upper)
  }
}

proof fn absorbing_includes(table: Table, was: Table, other: Table) {
  require table.has_absorbed(was, other)
  claim table.includes(was) and table.includes(other)
}

proof fn absorbing_adds_no_more(table: Table, was: Table, other: Table, upper: Table) {
  require table.has_absorbed(was, other), upper.divides(table) or other.divides(table)
  require upper.includes(was), upper.includes(other)
  claim upper.includes(table)

  spec n = upper.blocks.size
  spec count = table.blocks.size
  spec m = other.blocks.size
  prove every i in 0..n {
    every k in 0..count {
      if overlaps(i, n, k, count) { upper.blocks[i].includes(table.side, table.blocks[k]) }
    }
  } by {
    prove every j in 0..m {
      if overlaps(k, count, j, m) { upper.blocks[i].includes(table.side, other.blocks[j]) }
    } by {
      overlap.through_a_multiple(i, n, k, count, j, m)
    }
  }
}

proof fn including_is_as_new(table: Table, other: Table) {
  require table.includes(other)
  claim ticks.is_no_earlier(table.newest(), other.newest())

  spec n = table.blocks.size
  spec m = other.blocks.size
  prove every j in 0..m { other.blocks[j].reference <= (table.newest() else 0) } by {
    overlap.one_between(j, m, j, m, n)
  }
}

proof fn absorbing_keeps_newest(table: Table, was: Table, other: Table) {
  require table.has_absorbed(was, other)
  claim table.newest() == ticks.later(was.newest(), other.newest())

  absorbing_includes(table, was, other)
  including_is_as_new(table, was)
}

// A copy at a whole multiple has nothing that the original lacks.
pub proof fn multiple_adds_nothing(grown: Table, table: Table) {
  require grown.is_copy_of(table), grown.size_in_bytes() % table.size_in_bytes() == 0
  claim table.includes(grown)
  claim every key: [u8] { grown.bound(key) == table.bound(key) }
  claim if grown.size_in_bytes() == table.size_in_bytes() { grown == table }

  including_is_safe(table, grown)
  including_is_safe(grown, table)
  if grown.size_in_bytes() == table.size_in_bytes() { equal_if_each_includes(grown, table) }
}

// The ordinary merge is the case in which each block overlaps just one.
proof fn merging_absorbs(table: Table, was: Table, other: Table) {
  require table.side == was.side == other.side, table.layout() == was.layout() == other.layout()
  require every i, each in table.blocks {
    each.is_merge_of(was.side, was.blocks[i], other.blocks[i])
  }

  claim table.is_merge_of(was, other)

  spec count = table.blocks.size
  prove every i in 0..count {
    has_absorbed(table.blocks[i], was.blocks[i], i, count, other)
  } by {
    prove every upper: Block {
      upper.includes(was.side, table.blocks[i])
        == (upper.includes(was.side, was.blocks[i]) and upper.includes(was.side, other.blocks[i]))
    } by {
      block.merge_adds_no_more(was.side, was.blocks[i], other.blocks[i], table.blocks[i], upper)
    }
  }

  absorbing_merges(table, was, other)
}

proof fn reporting_adds(table: Table, was: Table, hash: u64, tick: Tick) {
  require table.is_after_write(was, hash, tick)
  claim table.includes(was)
  claim every upper: Table {
    if upper.divides(table) {
      upper.includes(table) == (upper.includes(was) and upper.includes_hash(hash, tick))
    }
  } by {
    reporting_adds_no_more(table, was, hash, tick, upper)
  }

  includes_itself(table)
  overlap.at_one_size(table.blocks.size)  // Each block overlaps only itself.
}

proof fn reporting_adds_no_more(table: Table, was: Table, hash: u64, tick: Tick, upper: Table) {
  require table.is_after_write(was, hash, tick), upper.divides(table)
  claim upper.includes(table) == (upper.includes(was) and upper.includes_hash(hash, tick))

  // Just one of upper's blocks overlaps the one that changed, and it's the key's own.
  spec n = upper.blocks.size
  spec count = table.blocks.size
  spec ours = index_of(hash, count)
  spec theirs = index_of(hash, n)
  blocks_of_a_key(hash, n, count)
  overlap.inside_just_one(theirs, n, ours, count)
  block.report_adds_no_more(
    table.side,
    was.blocks[ours],
    table.blocks[ours],
    slots_of(hash),
    tick,
    upper.blocks[theirs],
  )
}
