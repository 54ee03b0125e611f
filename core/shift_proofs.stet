// The lemmas behind the claims about shifting.

part of table

pub proof fn bound_shifts(table: Table, was: Table, steps: Steps, key: [u8]) {
  require table.is_shift_of(was, steps)
  require key.size <= Size.max_items()  // For importers, as in `placed_as_modeled`
  claim if was.reference_of(key) == 0 {
    table.bound(key) == was.bound(key) and (was.bound(key) else 0) == 0
  } else {
    table.side.rounds(
      table.bound(key),
      block.shifted(was.bound(key), steps),
      ticks.shifted(was.reference_of(key), steps),
    )
  }

  spec hash = hash_of(key, was.seed)
  spec index = index_of(hash, was.blocks.size)
  block.bound_shifts(table.blocks[index], table.side, was.blocks[index], steps, slots_of(hash))
}

pub proof fn shifting_is_safe(table: Table, was: Table, offset: Duration, key: [u8], at: Moment) {
  require ticks.is_whole_steps(offset), table.is_shift_of(was, offset / 5m), was.allows(key, at)
  claim table.allows(key, at + offset)

  bound_shifts(table, was, offset / 5m, key)
}
