// The terms that the claims in lastseen.stet are written in. An importer can use them in its own
// claims. They're never built, and they have their own numbers, so that a slip in the code can't
// change them too.

part of lastseen

// Whether the last time given for a key is no earlier than `at`.
pub spec fn LastSeen.allows(self, key: [u8], at: Moment) -> Bool {
  @latest(key) is some(latest) and at <= latest
}

// Whether a table allows every sighting that another does.
pub spec fn LastSeen.allows_all_of(self, other: LastSeen) -> Bool {
  every key: [u8], at: Moment {
    if other.allows(key, at) { @allows(key, at) }
  }
}

// Whether it has the other's size and seed too.
pub spec fn LastSeen.keeps(self, other: LastSeen) -> Bool {
  @size_in_bytes() == other.size_in_bytes() and @seed() == other.seed() and @allows_all_of(other)
}

// Whether a table's hidden share is at least another's, at every moment.
pub spec fn LastSeen.hides_as_much_as(self, other: LastSeen) -> Bool {
  every moment: Moment { @hidden_share(moment) >= other.hidden_share(moment) }
}

// Whether a table has had these reports and no others, and has rounded each of them only once.
pub spec fn LastSeen.holds(self, reports: [Report]) -> Bool { @table.holds(reports) }

// Whether each of a key's four cells has had a report after `at`, of that key or of another.
pub spec fn LastSeen.hides(self, reports: [Report], key: [u8], at: Moment) -> Bool {
  @table.layout().is_hidden(:last, reports, key, at)
}

// Whether a call has kept the promises that `shift` and `shift_reports` share. It succeeds just if
// the offset is a whole number of steps, and then moves the newest time. If it fails, or the offset
// is zero, nothing changes.
pub spec fn LastSeen.is_after_shift(
  self,
  was: LastSeen,
  offset: Duration,
  succeeded: Bool,
) -> Bool {
  if succeeded != is_whole_steps(offset) { return false }
  if not succeeded { return identical(self, was) }
  @size_in_bytes() == was.size_in_bytes()
    and @seed() == was.seed()
    and is_moved_newest(@newest(), was.newest(), offset)
    and (offset != 0us or identical(self, was))
}

// Whether a key's last time is an earlier table's, moved by an offset and rounded once at most.
pub spec fn LastSeen.has_moved(self, was: LastSeen, key: [u8], offset: Duration) -> Bool {
  before = was.latest(key) else return @latest(key) is none
  newest = ticks.end_of(was.table.reference_of(key))
  if not is_away_from_ends(before, offset) or newest == ticks.latest_moment { return true }
  @latest(key) is some(after) and 0us <= after - (before + offset) <= shift_error(newest - before)
}

// Whether the first time given for a key is no later than `at`.
pub spec fn FirstSeen.allows(self, key: [u8], at: Moment) -> Bool {
  @earliest(key) is some(earliest) and earliest <= at
}

// Whether a table allows every sighting that another does.
pub spec fn FirstSeen.allows_all_of(self, other: FirstSeen) -> Bool {
  every key: [u8], at: Moment {
    if other.allows(key, at) { @allows(key, at) }
  }
}

// Whether it has the other's size and seed too.
pub spec fn FirstSeen.keeps(self, other: FirstSeen) -> Bool {
  @size_in_bytes() == other.size_in_bytes() and @seed() == other.seed() and @allows_all_of(other)
}

// Whether a table's hidden share is at least another's, at every moment.
pub spec fn FirstSeen.hides_as_much_as(self, other: FirstSeen) -> Bool {
  every moment: Moment { @hidden_share(moment) >= other.hidden_share(moment) }
}

// Whether a table has had these reports and no others, and has rounded each of them only once.
pub spec fn FirstSeen.holds(self, reports: [Report]) -> Bool { @table.holds(reports) }

// Whether each of a key's four cells has had a report before `at`, of that key or of another.
pub spec fn FirstSeen.hides(self, reports: [Report], key: [u8], at: Moment) -> Bool {
  @table.layout().is_hidden(:first, reports, key, at)
}

// Whether a key's first time is an earlier table's, moved by an offset and rounded once at most.
pub spec fn FirstSeen.has_moved(self, was: FirstSeen, key: [u8], offset: Duration) -> Bool {
  before = was.earliest(key) else return @earliest(key) is none
  newest = ticks.end_of(was.table.reference_of(key))
  if not is_away_from_ends(before, offset) or newest == ticks.latest_moment { return true }
  @earliest(key) is some(after) and 0us <= before + offset - after <= shift_error(newest - before)
}

// Whether a time is no earlier than any report, is less than five minutes after the newest, and
// ends a five-minute step or time itself. For none, it's whether there are no reports.
pub spec fn is_newest_time(time: Moment?, reports: [Report]) -> Bool {
  newest = time else return reports.size == 0
  every report in reports { report.at <= newest }
    and any report in reports { newest - report.at < 5m }
    and ((newest.micros() + 1) % 300_000_000 == 0 or newest.micros() == 1 << 59)
}

// Returns the later of two times, if there is one.
pub spec fn later(a: Moment?, b: Moment?) -> Moment? {
  if a is some(ours) and b is some(theirs) { max(ours, theirs) } else { a else b }
}

// The most that rounding moves a time of this age, however many reports and merges it has been
// through.
pub spec fn max_error(age: Duration) -> Duration { 5m + age / 7 }

// The most that a shift rounds a time that's this much older than its block's newest.
pub spec fn shift_error(age: Duration) -> Duration {
  if age < 80m { 0us } else { age / 7 }
}

// Whether a time is at least five minutes from either end of time, before and after it's moved.
pub spec fn is_away_from_ends(at: Moment, offset: Duration) -> Bool {
  min(at, at + offset) - earliest_moment >= 5m and ticks.latest_moment - max(at, at + offset) >= 5m
}

// Returns where a shift puts a start. Adding to a Moment stops at the ends of time.
pub spec fn moved_start(start: Moment, offset: Duration) -> Moment {
  if start == earliest_moment { start } else { start + offset }
}

// Whether a newest time has moved by just the offset, or near an end of time, to within five
// minutes after that. For none, it's whether there was none.
pub spec fn is_moved_newest(time: Moment?, was: Moment?, offset: Duration) -> Bool {
  before = was else return time is none
  time is some(after)
    and if is_away_from_ends(before, offset) {
      after == before + offset
    } else {
      0us <= after - (before + offset) < 5m
    }
}
