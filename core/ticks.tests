test "a tick is five minutes, on either side of 1970" {
  start = Moment.epoch() + each(-10m, -5m, 0m, 5m, 500_000h)
  tick = containing(start)
  expect start_of(tick) == start and end_of(tick) == start + 5m - 1us
  expect containing(start - 1us) == tick - 1
  expect containing(start + 5m - 1us) == tick
  expect containing(start + 5m) == tick + 1
}

test "the first and last Moments have ticks" {
  first = Moment.checked_from_micros(-(1 << 59)) else panic("it's in range")
  last = Moment.checked_from_micros(1 << 59) else panic("it's in range")
  expect start_of(containing(first)) == first and start_of(0) == first
  expect end_of(containing(last)) == last and end_of(0xffff_ffff) == last
}
