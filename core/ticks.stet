// Converts between Moments and ticks, which are the five-minute steps that tables count time in.
// At that length every Moment has a tick that fits in 32 bits, so no time is ever out of range.

pub type Tick = u32

// A number of ticks to move by, forward or back. Any Duration has fewer than these limits.
pub type Steps = Int where -(1 << 32) < it < 1 << 32

pub const earliest_moment = Moment.checked_from_micros(-(1 << 59)) else panic("it's in range")
pub const latest_moment = Moment.checked_from_micros(1 << 59) else panic("it's in range")

const tick_length = 5m

// The tick that starts at the beginning of 1970.
const epoch_tick = 1 << 31

const earliest_tick = containing(earliest_moment)
const latest_tick = containing(latest_moment)

pub fn containing(moment: Moment) -> Tick {
  claim start_of(result) <= moment <= end_of(result)

  u32(moment.micros().floor_div(tick_length.micros()) + epoch_tick)
}

// Ticks reach a little further each way than Moments do. For those that lie beyond, this function
// and end_of return the first or last Moment there is, which still bounds every other.
pub fn start_of(tick: Tick) -> Moment { Moment.epoch() + since_epoch(tick) }

// Returns the last microsecond of a tick.
pub fn end_of(tick: Tick) -> Moment { Moment.epoch() + (since_epoch(tick) + tick_length - 1us) }

// Returns how many ticks an offset is, or none if that isn't a whole number.
pub fn steps_in(offset: Duration) -> Steps? {
  claim (result is not none) == is_whole_steps(offset)
  claim if result is some(steps) { steps * 300_000_000 == offset.micros() }

  if offset % tick_length == 0us { offset / tick_length } else { none }
}

// Moves a tick as its Moments would move, so it stops at either end of time. One that lies beyond
// an end stands for the Moment there, and sets out from it.
pub inline fn shifted(tick: Tick, steps: Steps) -> Tick {
  from = Int(tick.clamp(earliest_tick, latest_tick))
  u32((from + steps).clamp(earliest_tick, latest_tick))
}

fn since_epoch(tick: Tick) -> Duration { tick_length * (Int(tick) - epoch_tick) }

// Whether an offset is a whole number of five-minute steps. It doesn't use `tick_length`, so that a
// slip there fails a proof.
pub spec fn is_whole_steps(offset: Duration) -> Bool { offset.micros() % 300_000_000 == 0 }

// Returns the later of two ticks, if there is one.
pub spec fn later(a: Tick?, b: Tick?) -> Tick? {
  if is_no_earlier(a, b) { a } else { b }
}

// Whether one tick is no earlier than another. None counts as earlier than any tick.
pub spec fn is_no_earlier(tick: Tick?, other: Tick?) -> Bool {
  theirs = other else return true
  tick is some(ours) and ours >= theirs
}
