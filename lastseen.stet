// Fixed-size tables that bound when any key was seen, without storing the keys.
//
// Keys share cells, and older times are kept more coarsely, so an answer may be loose. It's only
// ever loose in the safe direction: a key's history can look longer than it was, never shorter.

pub module

must not panic

import ./core/model
import ./core/saved
import ./core/table { Table }
import ./core/ticks

// How much memory a table may use. It's rounded down to a multiple of 64, which is the least.
pub type ByteCount = table.ByteCount

// One sighting in a batch, written as `Report { key, at }`. It borrows its key.
pub type Report = table.Report

// A share of keys in millionths, from 0 to 1,000,000.
pub type Share = table.Share

// Why two tables can't be merged: `:different_sizes` or `:different_seeds`.
pub type Mismatch = table.Mismatch

// Why a table can't be shifted: the offset isn't a whole number of five-minute steps.
pub type UnevenOffset = table.UnevenOffset

// Why bytes can't be loaded: `:damaged`, `:not_a_table` or `:wrong_kind`.
pub type LoadError = saved.LoadError

// The start of a LastSeen that has its server's whole history.
pub const earliest_moment: Moment = ticks.earliest_moment

// Bounds when each key was last seen. In both kinds, `table` is internal only so that the proofs in
// proved_sizes.stet can name it.
pub type LastSeen { internal table: Table, start: Moment } where table.side == :last

pub LastSeen is Equal

// Allow about 8 bytes for each key that's active in the period you'll ask about. The start is the
// moment since which the server's sightings have all been recorded. The seed chooses which keys
// share cells.
pub fn LastSeen.new(size_in_bytes: ByteCount, start: Moment, seed: u64 = 0) -> LastSeen {
  claim result.size_in_bytes() == size_in_bytes / 64 * 64 and result.seed() == seed
  claim result.start() == start
  claim every key: [u8] {
    result.latest(key) == if start == earliest_moment { none } else { some(start - 1us) }
  }

  claim result.holds([])

  LastSeen { table: Table.new(:last, size_in_bytes, seed), start }
}

pub fn LastSeen.size_in_bytes(self) -> Int { @table.size_in_bytes() }

pub fn LastSeen.seed(self) -> u64 { @table.seed }

pub fn LastSeen.start(self) -> Moment { @start }

// Records that a key was seen. Reports can come in any order, and repeating one changes nothing.
pub fn LastSeen.report(edit self, key: [u8], at: Moment) {
  claim @allows(key, at)
  claim @keeps(old self) and @start() == old @start() by {
    table.including_is_safe(@table, old @table)
  }

  claim every earlier: [Report] {
    if (old self).holds(earlier) { @holds(earlier + [Report { key, at }]) }
  }

  claim @hides_as_much_as(old self) by { table.including_hides_as_much(@table, old @table) }

  claim never allocates

  @table.report(key, at)
}

// Does what calling `report` on each would, and is faster on a table that doesn't fit in the cache.
pub fn LastSeen.report_all(edit self, reports: [Report]) {
  claim every report in reports { @allows(report.key, report.at) }
  claim @keeps(old self) and @start() == old @start() by {
    table.including_is_safe(@table, old @table)
  }

  claim every earlier: [Report] {
    if (old self).holds(earlier) { @holds(earlier + reports) }
  }

  claim @hides_as_much_as(old self) by { table.including_hides_as_much(@table, old @table) }

  @table.report_all(reports)
}

// Adds another table's reports to this one, as if they'd been made here. It takes the later of the
// two starts, since that's when both had begun to record.
pub fn LastSeen.merge(edit self, other: LastSeen) fails Mismatch {
  claim succeeds == (old @size_in_bytes() == other.size_in_bytes() and old @seed() == other.seed())
  claim if succeeds { @keeps(old self) and @keeps(other) } else { identical(self, old self) } by {
    if succeeds {
      table.including_is_safe(@table, old @table)
      table.including_is_safe(@table, other.table)
    }
  }

  claim if succeeds { @start() == max(old @start(), other.start()) }
  claim every ours: [Report], theirs: [Report] {
    if succeeds and (old self).holds(ours) and other.holds(theirs) { @holds(ours + theirs) }
  }

  claim if succeeds { @hides_as_much_as(old self) and @hides_as_much_as(other) } by {
    table.including_hides_as_much(@table, old @table)
    table.including_hides_as_much(@table, other.table)
  }

  claim never allocates

  @table.merge(other.table)
  @start = max(@start, other.start)
}

// Does what merging a copy of the other table at this one's size would, without making the copy. It
// only fails if the seeds differ.
pub fn LastSeen.merge_any_size(edit self, other: LastSeen) fails Mismatch {
  claim succeeds == (old @seed() == other.seed())
  claim if succeeds {
    @keeps(old self) and @allows_all_of(other)
  } else {
    identical(self, old self)
  } by {
    if succeeds {
      table.including_is_safe(@table, old @table)
      table.including_is_safe(@table, other.table)
    }
  }

  claim if succeeds { @start() == max(old @start(), other.start()) }
  claim if succeeds { @newest() == later(old @newest(), other.newest()) }

  claim if succeeds { @hides_as_much_as(old self) and @hides_as_much_as(other) } by {
    table.including_hides_as_much(@table, old @table)
    table.including_hides_as_much(@table, other.table)
  }

  claim never allocates

  @table.merge_any_size(other.table)
  @start = max(@start, other.start)
}

// Returns a copy at another size, with the same seed, start and newest time. At a whole multiple of
// this table's size, every key has the times that it had. At any other, they may be looser.
pub fn LastSeen.resized(self, size_in_bytes: ByteCount) -> LastSeen {
  claim result.size_in_bytes() == size_in_bytes / 64 * 64 and result.seed() == @seed()
  claim result.start() == @start() and result.newest() == @newest()
  claim result.allows_all_of(self) by { table.including_is_safe(result.table, @table) }
  claim if result.size_in_bytes() % @size_in_bytes() == 0 {
    every key: [u8] { result.latest(key) == @latest(key) }
      and (result.size_in_bytes() > @size_in_bytes() or result == self)
  } by {
    table.multiple_adds_nothing(result.table, @table)
  }

  claim result.hides_as_much_as(self) by { table.including_hides_as_much(result.table, @table) }
  claim if result.size_in_bytes() % @size_in_bytes() == 0 { @hides_as_much_as(result) } by {
    table.including_hides_as_much(@table, result.table)
  }

  LastSeen { table: @table.resized(size_in_bytes), start: @start }
}

// Corrects a table whose clock was out by one amount all along. Its reports then count as made that
// much later, or earlier for a negative offset, and old ones may be rounded once more. The start
// moves too, unless it's the earliest moment, so use `shift_reports` if that was right. It fails,
// and changes nothing, unless the offset is a whole number of five-minute steps.
pub fn LastSeen.shift(edit self, offset: Duration) fails UnevenOffset {
  claim succeeds == (offset.micros() % 300_000_000 == 0)
  claim if fails or offset == 0us { identical(self, old self) }
  claim @size_in_bytes() == old @size_in_bytes() and @seed() == old @seed()
  claim if succeeds { @start() == moved_start(old @start(), offset) }
  claim if succeeds { is_moved_newest(@newest(), old @newest(), offset) }

  claim if succeeds {
    every key: [u8], at: Moment {
      if (old self).allows(key, at) and is_away_from_ends(at, offset) { @allows(key, at + offset) }
    }
  } by {
    if offset != 0us { table.bound_shifts(@table, old @table, offset / 5m, key) }
  }

  claim if succeeds {
    every key: [u8] { @has_moved(old self, key, offset) }
  } by {
    if offset != 0us { table.bound_shifts(@table, old @table, offset / 5m, key) }
  }

  claim never allocates

  @table.shift(offset)
  if @start != earliest_moment { @start += offset }
}

// Does what `shift` does to the reports, and leaves the start exactly as it is. It's for a table
// whose start came from a right clock.
pub fn LastSeen.shift_reports(edit self, offset: Duration) fails UnevenOffset {
  claim succeeds == (offset.micros() % 300_000_000 == 0)
  claim if fails or offset == 0us { identical(self, old self) }
  claim @size_in_bytes() == old @size_in_bytes() and @seed() == old @seed()
  claim @start() == old @start()
  claim if succeeds { is_moved_newest(@newest(), old @newest(), offset) }

  claim never allocates

  @table.shift(offset)
}

// Returns the latest that a key could have been seen, or none if it certainly never was. A key that
// was never reported can have a time too, from others that share its cells.
pub fn LastSeen.latest(self, key: [u8]) -> Moment? {
  reported = @table.bound(key).map(tick => ticks.end_of(tick))
  if @start == earliest_moment { return reported }

  // Any key may have been seen just before the table began.
  unrecorded = @start - 1us
  max(reported else unrecorded, unrecorded)
}

// Returns true only if the key wasn't seen at or after `since`. False means that it may have been,
// which is so for any moment before the start.
pub fn LastSeen.is_idle_since(self, key: [u8], since: Moment) -> Bool {
  claim result == not @allows(key, since)
  claim if result { since >= @start() }

  latest = @latest(key) else return true
  latest < since
}

// Returns the share of never-reported keys that wouldn't be called idle since a moment, rounded up.
// Before the start, that's all of them. It reads the whole table.
pub fn LastSeen.hidden_share(self, since: Moment) -> Share {
  claim if since < @start() { result == 1_000_000 }
  claim if result == 0 {
    every key: [u8] { @is_idle_since(key, since) }
  }

  claim never allocates

  if since < @start { return table.whole_share }

  // A tick from before any Moment, which only forged bytes have, counts as the earliest one.
  @table.hidden_share(if since == earliest_moment { 0 } else { ticks.containing(since) })
}

// Returns the last microsecond of the five-minute step that holds the newest report, or none if
// there are no reports. It ignores the start, and reads the whole table.
pub fn LastSeen.newest(self) -> Moment? {
  claim every reports: [Report] {
    if @holds(reports) { is_newest_time(result, reports) }
  }

  ticks.end_of(try @table.newest())
}

// Returns the table as bytes to store or send, which are a little larger than it is.
pub fn LastSeen.to_bytes(self) -> List<u8> {
  claim LastSeen.from_bytes(result) == self

  saved.encode(@table, @start)
}

pub fn LastSeen.from_bytes(data: [u8]) -> LastSeen fails LoadError {
  (loaded, start) = saved.decode(data, :last)
  LastSeen { table: loaded, start }
}

// Bounds when each key was first seen.
pub type FirstSeen { internal table: Table } where table.side == :first

pub FirstSeen is Equal

// Allow about 8 bytes for each key that was seen before the moment you'll ask about. The seed
// chooses which keys share cells.
pub fn FirstSeen.new(size_in_bytes: ByteCount, seed: u64 = 0) -> FirstSeen {
  claim result.size_in_bytes() == size_in_bytes / 64 * 64 and result.seed() == seed
  claim every key: [u8] { result.earliest(key) is none }
  claim result.holds([])

  FirstSeen { table: Table.new(:first, size_in_bytes, seed) }
}

pub fn FirstSeen.size_in_bytes(self) -> Int { @table.size_in_bytes() }

pub fn FirstSeen.seed(self) -> u64 { @table.seed }

// Records that a key was seen. Reports can come in any order, and repeating one changes nothing.
pub fn FirstSeen.report(edit self, key: [u8], at: Moment) {
  claim @allows(key, at)
  claim @keeps(old self) by { table.including_is_safe(@table, old @table) }
  claim every earlier: [Report] {
    if (old self).holds(earlier) { @holds(earlier + [Report { key, at }]) }
  }

  claim @hides_as_much_as(old self) by { table.including_hides_as_much(@table, old @table) }

  claim never allocates

  @table.report(key, at)
}

// Does what calling `report` on each would, and is faster on a table that doesn't fit in the cache.
pub fn FirstSeen.report_all(edit self, reports: [Report]) {
  claim every report in reports { @allows(report.key, report.at) }
  claim @keeps(old self) by { table.including_is_safe(@table, old @table) }
  claim every earlier: [Report] {
    if (old self).holds(earlier) { @holds(earlier + reports) }
  }

  claim @hides_as_much_as(old self) by { table.including_hides_as_much(@table, old @table) }

  @table.report_all(reports)
}

// Adds another table's reports to this one, as if they'd been made here.
pub fn FirstSeen.merge(edit self, other: FirstSeen) fails Mismatch {
  claim succeeds == (old @size_in_bytes() == other.size_in_bytes() and old @seed() == other.seed())
  claim if succeeds { @keeps(old self) and @keeps(other) } else { identical(self, old self) } by {
    if succeeds {
      table.including_is_safe(@table, old @table)
      table.including_is_safe(@table, other.table)
    }
  }

  claim every ours: [Report], theirs: [Report] {
    if succeeds and (old self).holds(ours) and other.holds(theirs) { @holds(ours + theirs) }
  }

  claim if succeeds { @hides_as_much_as(old self) and @hides_as_much_as(other) } by {
    table.including_hides_as_much(@table, old @table)
    table.including_hides_as_much(@table, other.table)
  }

  claim never allocates

  @table.merge(other.table)
}

// Does what merging a copy of the other table at this one's size would, without making the copy. It
// only fails if the seeds differ.
pub fn FirstSeen.merge_any_size(edit self, other: FirstSeen) fails Mismatch {
  claim succeeds == (old @seed() == other.seed())
  claim if succeeds {
    @keeps(old self) and @allows_all_of(other)
  } else {
    identical(self, old self)
  } by {
    if succeeds {
      table.including_is_safe(@table, old @table)
      table.including_is_safe(@table, other.table)
    }
  }

  claim if succeeds { @newest() == later(old @newest(), other.newest()) }

  claim if succeeds { @hides_as_much_as(old self) and @hides_as_much_as(other) } by {
    table.including_hides_as_much(@table, old @table)
    table.including_hides_as_much(@table, other.table)
  }

  claim never allocates

  @table.merge_any_size(other.table)
}

// Returns a copy at another size, with the same seed and newest time. At a whole multiple of this
// table's size, every key has the times that it had. At any other, they may be looser.
pub fn FirstSeen.resized(self, size_in_bytes: ByteCount) -> FirstSeen {
  claim result.size_in_bytes() == size_in_bytes / 64 * 64 and result.seed() == @seed()
  claim result.newest() == @newest()
  claim result.allows_all_of(self) by { table.including_is_safe(result.table, @table) }
  claim if result.size_in_bytes() % @size_in_bytes() == 0 {
    every key: [u8] { result.earliest(key) == @earliest(key) }
      and (result.size_in_bytes() > @size_in_bytes() or result == self)
  } by {
    table.multiple_adds_nothing(result.table, @table)
  }

  claim result.hides_as_much_as(self) by { table.including_hides_as_much(result.table, @table) }
  claim if result.size_in_bytes() % @size_in_bytes() == 0 { @hides_as_much_as(result) } by {
    table.including_hides_as_much(@table, result.table)
  }

  FirstSeen { table: @table.resized(size_in_bytes) }
}

// Corrects a table whose clock was out by one amount all along. Its reports then count as made that
// much later, or earlier for a negative offset, and old ones may be rounded once more. It fails,
// and changes nothing, unless the offset is a whole number of five-minute steps.
pub fn FirstSeen.shift(edit self, offset: Duration) fails UnevenOffset {
  claim succeeds == (offset.micros() % 300_000_000 == 0)
  claim if fails or offset == 0us { identical(self, old self) }
  claim @size_in_bytes() == old @size_in_bytes() and @seed() == old @seed()
  claim if succeeds { is_moved_newest(@newest(), old @newest(), offset) }

  claim if succeeds {
    every key: [u8], at: Moment {
      if (old self).allows(key, at) { @allows(key, at + offset) }
    }
  } by {
    if offset != 0us { table.bound_shifts(@table, old @table, offset / 5m, key) }
  }

  claim if succeeds {
    every key: [u8] { @has_moved(old self, key, offset) }
  } by {
    if offset != 0us { table.bound_shifts(@table, old @table, offset / 5m, key) }
  }

  claim never allocates

  @table.shift(offset)
}

// Returns the earliest that a key could have been reported, or none if it certainly never was. A
// key that was never reported can have a time too, from others that share its cells.
pub fn FirstSeen.earliest(self, key: [u8]) -> Moment? { ticks.start_of(try @table.bound(key)) }

// Returns the share of never-reported keys that would be given a first time before a moment,
// rounded up. It reads the whole table.
pub fn FirstSeen.hidden_share(self, before: Moment) -> Share {
  claim if result == 0 {
    every key: [u8] { not (@earliest(key) is some(first) and first < before) }
  }

  claim never allocates

  if before == earliest_moment { return 0 }
  @table.hidden_share(ticks.containing(before - 1us))
}

// Returns the last microsecond of the five-minute step that holds the newest report, or none if
// there are no reports. It reads the whole table.
pub fn FirstSeen.newest(self) -> Moment? {
  claim every reports: [Report] {
    if @holds(reports) { is_newest_time(result, reports) }
  }

  ticks.end_of(try @table.newest())
}

// Returns the table as bytes to store or send, which are a little larger than it is.
pub fn FirstSeen.to_bytes(self) -> List<u8> {
  claim FirstSeen.from_bytes(result) == self

  saved.encode(@table, earliest_moment)
}

pub fn FirstSeen.from_bytes(data: [u8]) -> FirstSeen fails LoadError {
  FirstSeen { table: saved.decode(data, :first).0 }
}

// Whether the last time given for a key is no earlier than `at`.
pub spec fn LastSeen.allows(self, key: [u8], at: Moment) -> Bool {
  @latest(key) is some(latest) and at <= latest
}

// Whether a table allows every sighting that another does.
pub spec fn LastSeen.allows_all_of(self, other: LastSeen) -> Bool {
  every key: [u8], at: Moment {
    if other.allows(key, at) { @allows(key, at) }
  }
}

// Whether it has the other's size and seed too.
pub spec fn LastSeen.keeps(self, other: LastSeen) -> Bool {
  @size_in_bytes() == other.size_in_bytes() and @seed() == other.seed() and @allows_all_of(other)
}

// Whether a table's hidden share is at least another's, at every moment.
pub spec fn LastSeen.hides_as_much_as(self, other: LastSeen) -> Bool {
  every moment: Moment { @hidden_share(moment) >= other.hidden_share(moment) }
}

// Whether a table has had these reports and no others, and has rounded each of them only once.
pub spec fn LastSeen.holds(self, reports: [Report]) -> Bool { @table.holds(reports) }

// Tables that have the same start and have had the same reports are equal, in whatever order and
// however they were merged.
pub proof fn LastSeen.ignores_order(self, ours: [Report], other: LastSeen, theirs: [Report]) {
  require @size_in_bytes() == other.size_in_bytes(), @seed() == other.seed()
  require @start() == other.start()
  require @holds(ours), other.holds(theirs), model.same_reports(ours, theirs)
  claim self == other

  table.same_reports_same_table(@table, ours, other.table, theirs)
}

// A start changes only what's said of the time before it. For any other moment, a table answers
// like one that has the same reports as its whole history.
pub proof fn LastSeen.agrees_from_start(self, whole: LastSeen, reports: [Report], key: [u8]) {
  require @size_in_bytes() == whole.size_in_bytes(), @seed() == whole.seed()
  require @holds(reports), whole.holds(reports), whole.start() == earliest_moment
  claim every since: Moment {
    @is_idle_since(key, since) == (since >= @start() and whole.is_idle_since(key, since))
  }

  table.same_reports_same_table(@table, reports, whole.table, reports)
}

// Whether each of a key's four cells has had a report after `at`, of that key or of another.
pub spec fn LastSeen.hides(self, reports: [Report], key: [u8], at: Moment) -> Bool {
  @table.layout().is_hidden(:last, reports, key, at)
}

// Times don't creep. Unless it's hidden, a key that wasn't seen after `at` comes to look idle.
pub proof fn LastSeen.stays_close(self, reports: [Report], key: [u8], at: Moment, now: Moment) {
  require @holds(reports), not @hides(reports, key, at)
  require @table.layout().is_all_past(reports, key, now), at <= now
  claim if @latest(key) is some(latest) { latest <= at + max_error(now - at) or latest < @start() }

  table.bound_is_close(@table, reports, key, at, now)
}

// Whether a key's last time is an earlier table's, moved by an offset and rounded once at most.
pub spec fn LastSeen.has_moved(self, was: LastSeen, key: [u8], offset: Duration) -> Bool {
  before = was.latest(key) else return @latest(key) is none
  newest = ticks.end_of(was.table.reference_of(key))
  if not is_away_from_ends(before, offset) or newest == ticks.latest_moment { return true }
  @latest(key) is some(after) and 0us <= after - (before + offset) <= shift_error(newest - before)
}

// Whether the first time given for a key is no later than `at`.
pub spec fn FirstSeen.allows(self, key: [u8], at: Moment) -> Bool {
  @earliest(key) is some(earliest) and earliest <= at
}

// Whether a table allows every sighting that another does.
pub spec fn FirstSeen.allows_all_of(self, other: FirstSeen) -> Bool {
  every key: [u8], at: Moment {
    if other.allows(key, at) { @allows(key, at) }
  }
}

// Whether it has the other's size and seed too.
pub spec fn FirstSeen.keeps(self, other: FirstSeen) -> Bool {
  @size_in_bytes() == other.size_in_bytes() and @seed() == other.seed() and @allows_all_of(other)
}

// Whether a table's hidden share is at least another's, at every moment.
pub spec fn FirstSeen.hides_as_much_as(self, other: FirstSeen) -> Bool {
  every moment: Moment { @hidden_share(moment) >= other.hidden_share(moment) }
}

// Whether a table has had these reports and no others, and has rounded each of them only once.
pub spec fn FirstSeen.holds(self, reports: [Report]) -> Bool { @table.holds(reports) }

// Tables that have had the same reports are equal, in whatever order and however they were merged.
pub proof fn FirstSeen.ignores_order(self, ours: [Report], other: FirstSeen, theirs: [Report]) {
  require @size_in_bytes() == other.size_in_bytes(), @seed() == other.seed()
  require @holds(ours), other.holds(theirs), model.same_reports(ours, theirs)
  claim self == other

  table.same_reports_same_table(@table, ours, other.table, theirs)
}

// Whether each of a key's four cells has had a report before `at`, of that key or of another.
pub spec fn FirstSeen.hides(self, reports: [Report], key: [u8], at: Moment) -> Bool {
  @table.layout().is_hidden(:first, reports, key, at)
}

// Times don't creep. Unless it's hidden, a key that wasn't seen before `at` stays close to it.
pub proof fn FirstSeen.stays_close(self, reports: [Report], key: [u8], at: Moment, now: Moment) {
  require @holds(reports), not @hides(reports, key, at)
  require @table.layout().is_all_past(reports, key, now), at <= now
  claim if @earliest(key) is some(earliest) { earliest >= at - max_error(now - at) }

  table.bound_is_close(@table, reports, key, at, now)
}

// Whether a key's first time is an earlier table's, moved by an offset and rounded once at most.
pub spec fn FirstSeen.has_moved(self, was: FirstSeen, key: [u8], offset: Duration) -> Bool {
  before = was.earliest(key) else return @earliest(key) is none
  newest = ticks.end_of(was.table.reference_of(key))
  if not is_away_from_ends(before, offset) or newest == ticks.latest_moment { return true }
  @earliest(key) is some(after) and 0us <= before + offset - after <= shift_error(newest - before)
}

// Whether a time is no earlier than any report, is less than five minutes after the newest, and
// ends a five-minute step or time itself. For none, it's whether there are no reports.
pub spec fn is_newest_time(time: Moment?, reports: [Report]) -> Bool {
  newest = time else return reports.size == 0
  every report in reports { report.at <= newest }
    and any report in reports { newest - report.at < 5m }
    and ((newest.micros() + 1) % 300_000_000 == 0 or newest.micros() == 1 << 59)
}

// Returns the later of two times, if there is one.
pub spec fn later(a: Moment?, b: Moment?) -> Moment? {
  if a is some(ours) and b is some(theirs) { max(ours, theirs) } else { a else b }
}

// The most that rounding moves a time of this age, however many reports and merges it has been
// through.
pub spec fn max_error(age: Duration) -> Duration { 5m + age / 7 }

// The most that a shift rounds a time that's this much older than its block's newest.
pub spec fn shift_error(age: Duration) -> Duration {
  if age < 80m { 0us } else { age / 7 }
}

// Whether a time is at least five minutes from either end of time, before and after it's moved.
pub spec fn is_away_from_ends(at: Moment, offset: Duration) -> Bool {
  min(at, at + offset) - earliest_moment >= 5m and ticks.latest_moment - max(at, at + offset) >= 5m
}

// Returns where a shift puts a start. Adding to a Moment stops at the ends of time.
pub spec fn moved_start(start: Moment, offset: Duration) -> Moment {
  if start == earliest_moment { start } else { start + offset }
}

// Whether a newest time has moved by just the offset, or near an end of time, to within five
// minutes after that. For none, it's whether there was none.
pub spec fn is_moved_newest(time: Moment?, was: Moment?, offset: Duration) -> Bool {
  before = was else return time is none
  time is some(after)
    and if is_away_from_ends(before, offset) {
      after == before + offset
    } else {
      0us <= after - (before + offset) < 5m
    }
}
