// What the programs in this folder share.

import lastseen { ByteCount }

// The tables' start, which is also when the first key is seen.
pub const start = Moment.from_seconds(1_609_459_200)  // The start of 2021

pub fn key_of(id: Int) -> [u8; 8] { u64(id).le_bytes() }

// Spreads the keys over about a year.
pub fn time_in_year(id: Size) -> Moment { start + 5m * (id % 100_000) }

// Does some work, and prints how long it took, in all and for each key if there's a count of them.
pub fn timed(label: Str, key_count: Int? = none, work: fn()) {
  began = Clock.monotonic()
  work()
  taken = Clock.monotonic() - began

  if key_count is some(count) {
    Console.print("{label}: {taken}, or {taken.micros() * 1000 / count} ns a key")
  } else {
    Console.print("{label}: {taken}")
  }
}

// Returns the program's argument, or none unless there's just one and it's a number.
pub fn number_argument() -> Int? {
  [argument] = Env.args() else return none
  argument.to_int()
}

pub fn size_argument() -> ByteCount? { ByteCount.of(try number_argument()) }

// Says what argument to give, and returns the exit code for a wrong one.
pub fn usage(wanted: LogLine = "the table's size in bytes, which is at least 64") -> u8 {
  Log.line("give {wanted}")
  2
}
