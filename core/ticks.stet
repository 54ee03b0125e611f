// Converts between Moments and ticks, which are the five-minute steps that tables count time in.
// At that length every Moment has a tick that fits in 32 bits, so no time is ever out of range.

pub type Tick = u32

pub const earliest_moment = Moment.checked_from_micros(-(1 << 59)) else panic("it's in range")

const tick_length = 5m

// The tick that starts at the beginning of 1970.
const epoch_tick = 1 << 31

pub fn containing(moment: Moment) -> Tick {
  claim start_of(result) <= moment <= end_of(result)

  u32(moment.micros().floor_div(tick_length.micros()) + epoch_tick)
}

// Ticks reach a little further each way than Moments do. For those that lie beyond, this function
// and end_of return the first or last Moment there is, which still bounds every other.
pub fn start_of(tick: Tick) -> Moment { Moment.epoch() + since_epoch(tick) }

// Returns the last microsecond of a tick.
pub fn end_of(tick: Tick) -> Moment { Moment.epoch() + (since_epoch(tick) + tick_length - 1us) }

fn since_epoch(tick: Tick) -> Duration { tick_length * (Int(tick) - epoch_tick) }
