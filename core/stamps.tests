// The plain version, which tries each level until the tick is fewer than 16 spans back.
fn plain_pack(tick: Int, reference: Int) -> Int {
  var level = 0, width = 1
  while reference / width - tick / width >= 16 {
    level += 1
    width *= 2
  }

  8 * level + reference / width - tick / width
}

test "pack agrees with the plain version" (a: Tick, b: Tick) {
  expect pack(min(a, b), max(a, b)) == plain_pack(min(a, b), max(a, b))
}

test "the stamps divide all the ticks up to the reference between them" (reference: Tick) {
  var next = Int(reference)
  for stamp in 0..=pack(0, reference) {
    expect last_tick(stamp, reference) == next
    expect plain_pack(next, reference) == stamp
    expect plain_pack(first_tick(stamp, reference), reference) == stamp
    next = Int(first_tick(stamp, reference)) - 1
  }

  expect next == -1
}

test "the newest 16 ticks are exact, and the oldest of all fits" {
  expect pack(985, 1000) == 15 and first_tick(15, 1000) == 985 and last_tick(15, 1000) == 985
  expect pack(983, 1000) == 17 and first_tick(17, 1000) == 982 and last_tick(17, 1000) == 983
  expect pack(0, 0xffff_ffff) == 239
}

test "advancing a tick at a time loses no more than advancing at once" {
  var stamp = pack(1234, 1234)
  for reference in u32(1234)..5000 { stamp = repack(stamp, reference, reference + 1) }
  expect stamp == plain_pack(1234, 5000)
}
