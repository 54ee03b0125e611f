// The lemmas behind the claims in table.stet.

part of table

// The code puts a key where the model says that it goes.
proof fn placed_as_modeled(table: Table, key: [u8]) {
  spec hash = hash_of(key, table.seed)

  // Every real key meets this. Without it, an importer that relies on this lemma can't prove it.
  require key.size <= Size.max_items()

  claim table.layout().block_of(key) == index_of(hash, table.blocks.size)
  claim every lane in 0..4 { table.layout().slot_of(key, lane) == slots_of(hash)[lane] }
  claim every index in 0..table.blocks.size {
    every slot: Slot {
      table.layout().has_cell(key, index, slot)
        == (index == index_of(hash, table.blocks.size) and slots_of(hash).has(slot))
    }
  }
}

// Writing a report's cells gives the table that the model has with that report added.
proof fn one_more(was: Table, table: Table, earlier: [Report], report: Report) {
  require was.holds(earlier)
  require table.is_after_write(was, hash_of(report.key, was.seed), ticks.containing(report.at))
  claim table.holds(earlier + [report])

  placed_as_modeled(was, report.key)
}

// Merging block by block gives the table that the model has with both lists of reports.
proof fn both_merged(a: Table, b: Table, merged: Table, ours: [Report], theirs: [Report]) {
  require a.holds(ours), b.holds(theirs)
  require a.side == b.side == merged.side, a.layout() == b.layout() == merged.layout()
  require every i, block in merged.blocks { block.is_merge_of(a.side, a.blocks[i], b.blocks[i]) }
  claim merged.holds(ours + theirs)

  prove every index, block in merged.blocks {
    every slot: Slot {
      block.reference == a.layout().newest(ours + theirs, index)
        and block.holds(slot, a.layout().furthest(a.side, ours + theirs, index, slot))
    }
  } by {
    model.joining(a.layout(), a.side, ours, theirs, index, slot)
  }
}

// Every report is in some block, whose reference is no earlier.
proof fn references_bound_reports(table: Table, reports: [Report]) {
  require table.holds(reports)
  claim every report in reports {
    index = index_of(hash_of(report.key, table.seed), table.blocks.size)
    0 < ticks.containing(report.at) <= table.blocks[index].reference
  } by {
    placed_as_modeled(table, report.key)
  }
}

// Nothing but its layout and the set of its reports decides what's in a table.
pub proof fn same_reports_same_table(a: Table, ours: [Report], b: Table, theirs: [Report]) {
  require a.side == b.side, a.seed == b.seed, a.size_in_bytes() == b.size_in_bytes()
  require a.holds(ours), b.holds(theirs), model.same_reports(ours, theirs)
  claim a == b

  prove every i in 0..a.blocks.size { a.blocks[i] == b.blocks[i] } by {
    model.order_is_ignored(a.layout(), a.side, ours, theirs, i)
  }
}

// One cell that nothing has pushed past `at` is enough to keep a key's bound close to it.
pub proof fn bound_is_close(table: Table, reports: [Report], key: [u8], at: Moment, now: Moment) {
  spec layout = table.layout()

  require table.holds(reports), layout.is_all_past(reports, key, now)
  require not layout.is_hidden(table.side, reports, key, at)

  claim table.side.is_close(table.bound(key), ticks.containing(at), ticks.containing(now))

  spec index = index_of(hash_of(key, table.seed), table.blocks.size)
  spec slots = slots_of(hash_of(key, table.seed))
  spec tick = ticks.containing(at)
  spec today = ticks.containing(now)
  placed_as_modeled(table, key)

  // One of the key's cells has nothing past the tick, and any such cell makes the bound close.
  prove any slot in slots {
    table.side.allows(tick, layout.furthest(table.side, reports, index, slot))
  }

  prove every slot in slots {
    if table.side.allows(tick, layout.furthest(table.side, reports, index, slot)) {
      table.side.is_close(table.bound(key), tick, today)
    }
  } by {
    spec exact = layout.furthest(table.side, reports, index, slot)
    block.cell_is_close(table.blocks[index], table.side, slot, exact, tick, today)
  }
}
