test "a tick is five minutes, on either side of 1970" {
  start = Moment.epoch() + each(-10m, -5m, 0m, 5m, 500_000h)
  tick = containing(start)
  expect start_of(tick) == start and end_of(tick) == start + 5m - 1us
  expect containing(start - 1us) == tick - 1
  expect containing(start + 5m - 1us) == tick
  expect containing(start + 5m) == tick + 1
}

test "the first and last Moments have ticks" {
  expect earliest_moment.micros() == -(1 << 59) and latest_moment.micros() == 1 << 59
  expect start_of(containing(earliest_moment)) == earliest_moment and start_of(0) == earliest_moment
  expect end_of(containing(latest_moment)) == latest_moment and end_of(0xffff_ffff) == latest_moment
}

test steps_in {
  0us       => 0
  5m        => 1
  -8h       => -96
  7m        => none
  -1us      => none
  5m + 1us  => none
  -5m - 1us => none
}

test "a tick moves as its Moments do, even past the ends of time" (any_moment: Moment, far: i32) {
  moment = each(any_moment, earliest_moment, latest_moment)
  steps = each(Int(far), -1, 0, 1, -3_843_071_682, 3_843_071_682)
  expect shifted(containing(moment), steps) == containing(moment + 5m * steps)
}

test "a tick from beyond an end of time sets out from that end" {
  expect shifted(0, 12) == containing(earliest_moment + 1h)
  expect shifted(0xffff_ffff, -12) == containing(latest_moment - 1h)
}
