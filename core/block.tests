fn block_with(side: Side, reports: [(Slots, Tick)]) -> Block {
  var block = Block.new()
  for (slots, tick) in reports { block.report(side, slots, tick) }
  block
}

test "one blank cell shows that a key was never reported" {
  side = each(Side.all)
  block = block_with(side, [([0, 1, 2, 3], 100)])
  expect block.bound(side, [0, 1, 2, 3]) == 100
  expect block.bound(side, [0, 1, 2, 59]) is none
}

test "a key's bound is exact until all of its cells are shared" {
  expect block_with(:last, [([0, 1, 2, 3], 100), ([0, 1, 2, 4], 105)]).bound(:last, [0, 1, 2, 3])
    == 100
  expect block_with(:last, [([0, 1, 2, 3], 100), ([3, 2, 1, 0], 105)]).bound(:last, [0, 1, 2, 3])
    == 105
  expect block_with(:first, [([0, 1, 2, 3], 100), ([0, 1, 2, 4], 95)]).bound(:first, [0, 1, 2, 3])
    == 100
  expect block_with(:first, [([0, 1, 2, 3], 100), ([3, 2, 1, 0], 95)]).bound(:first, [0, 1, 2, 3])
    == 95
}

test "a later report widens an old tick toward the safe side" {
  reports: List<(Slots, Tick)> = [([0, 1, 2, 3], 100), ([4, 5, 6, 7], 1000)]
  expect block_with(:first, reports).bound(:first, [0, 1, 2, 3]) == 64
  expect block_with(:last, reports).bound(:last, [0, 1, 2, 3]) == 127
}

test "each cell is its exact tick, packed just once" (side: Side, reports: List<(Slots, Tick)>) {
  block = block_with(side, reports)
  expect block.reference == (reports.map(((_, tick)) => tick).max() else 0)

  for slot in 0..cell_count {
    written = reports.filter(((slots, _)) => slots.has(slot)).map(((_, tick)) => tick)
    exact = match side {
      :first => written.min()
      :last => written.max()
    }

    expect block.cells[slot] == (exact.map(tick => stamps.pack(tick, block.reference)) else blank)
  }
}

// Asks about each of a block's places in turn.
fn hidden_one_by_one(block: Block, side: Side, tick: Tick) -> Int {
  var hidden = 0
  for n in 0..50_625 {
    slots: Slots = [n % 15, 15 + n / 15 % 15, 30 + n / 225 % 15, 45 + n / 3375]
    bound = block.bound(side, slots) else continue
    hidden += Int(if side is :first { bound <= tick } else { bound >= tick })
  }

  hidden
}

test "the hidden places are those that a query would find" {
  side = each(Side.all)
  var block = Block.new()
  for n in 0..20 {
    slots: Slots = [n % 15, 15 + n * 2 % 13, 30 + n * 3 % 14, 45 + n * 5 % 11]
    block.report(side, slots, u32(1000 + n * 7 % 20 * 3))
  }

  // The reference is 1057, and older ticks share stamps in twos and fours.
  ticks: List<Tick> = [0, 999, 1000, 1003, 1004, 1025, 1026, 1039, 1040, 1048, 1057, 1058]
  for tick in ticks {
    expect block.hidden_places(side, tick) == hidden_one_by_one(block, side, tick)
  }
}

const epoch: Tick = 1 << 31  // This is far from the ends of time, and starts a long span.

test "a shift moves the newest 16 ticks exactly" {
  side = each(Side.all)
  steps = each(-1001, -1, 1, 66)
  age = u32(each(0..16))
  var block = block_with(side, [([0, 1, 2, 3], epoch - age), ([4, 5, 6, 7], epoch)])
  block.shift(side, steps)

  moved = u32(Int(epoch) + steps)
  expect block == block_with(side, [([0, 1, 2, 3], moved - age), ([4, 5, 6, 7], moved)])
}

test "a shift rounds an older bound once more, toward the safe side" {
  // The older report is somewhere from 64 to 127 ticks after epoch.
  reports: List<(Slots, Tick)> = [([0, 1, 2, 3], epoch + 100), ([4, 5, 6, 7], epoch + 1000)]
  var first = block_with(:first, reports), last = block_with(:last, reports)
  first.shift(:first, 10)
  last.shift(:last, 10)
  expect first.bound(:first, [0, 1, 2, 3]) == epoch + 64
  expect last.bound(:last, [0, 1, 2, 3]) == epoch + 191
}

test "a block with no reports is still new after a shift" (side: Side, steps: Steps) {
  var block = Block.new()
  block.shift(side, steps)
  expect block == Block.new()
}
