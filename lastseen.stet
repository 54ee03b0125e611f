// Fixed-size tables that bound when any key was seen, without storing the keys.
//
// Keys share cells, and older times are kept more coarsely, so an answer may be loose. It's only
// ever loose in the safe direction: a key's history can look longer than it was, never shorter.
//
// lastseen_terms.stet defines the terms in the claims below, such as `allows` and `keeps`.

pub module

part lastseen_terms, lastseen_proofs

must not panic

import ./core/model
import ./core/saved
import ./core/table { Table }
import ./core/ticks { is_whole_steps }

// How much memory a table may use. It's rounded down to a multiple of 64, which is the least.
pub type ByteCount = table.ByteCount

// One sighting in a batch, written as `Report { key, at }`. It borrows its key.
pub type Report = table.Report

// A share of keys in millionths, from 0 to 1,000,000.
pub type Share = table.Share

// Why two tables can't be merged: `:different_sizes` or `:different_seeds`.
pub type Mismatch = table.Mismatch

// Why a table can't be shifted: the offset isn't a whole number of five-minute steps.
pub type UnevenOffset = table.UnevenOffset

// Why bytes can't be loaded: `:damaged`, `:not_a_table` or `:wrong_kind`.
pub type LoadError = saved.LoadError

// The start of a LastSeen that has its server's whole history.
pub const earliest_moment: Moment = ticks.earliest_moment

// Bounds when each key was last seen. In both kinds, `table` is internal only so that the proofs in
// proved.stet and its parts can name it.
pub type LastSeen { internal table: Table, start: Moment } where table.side == :last

pub LastSeen is Equal

// Allow about 8 bytes for each key that's active in the period you'll ask about. The start is the
// moment since which the server's sightings have all been recorded. The seed chooses which keys
// share cells.
pub fn LastSeen.new(size_in_bytes: ByteCount, start: Moment, seed: u64 = 0) -> LastSeen {
  claim result.size_in_bytes() == size_in_bytes / 64 * 64 and result.seed() == seed
  claim result.start() == start
  claim every key: [u8] {
    result.latest(key) == if start == earliest_moment { none } else { some(start - 1us) }
  }

  claim result.holds([])

  LastSeen { table: Table.new(:last, size_in_bytes, seed), start }
}

pub fn LastSeen.size_in_bytes(self) -> Int { @table.size_in_bytes() }

pub fn LastSeen.seed(self) -> u64 { @table.seed }

pub fn LastSeen.start(self) -> Moment { @start }

// Records that a key was seen. Reports can come in any order, and repeating one changes nothing.
pub fn LastSeen.report(edit self, key: [u8], at: Moment) {
  claim @allows(key, at)
  claim @keeps(old self) and @start() == old @start() by {
    table.including_is_safe(@table, old @table)
  }

  claim every earlier: [Report] {
    if (old self).holds(earlier) { @holds(earlier + [Report { key, at }]) }
  }

  claim @hides_as_much_as(old self) by { table.including_hides_as_much(@table, old @table) }

  claim never allocates

  @table.report(key, at)
}

// Does what calling `report` on each would, and is faster on a table that doesn't fit in the cache.
pub fn LastSeen.report_all(edit self, reports: [Report]) {
  claim every report in reports { @allows(report.key, report.at) }
  claim @keeps(old self) and @start() == old @start() by {
    table.including_is_safe(@table, old @table)
  }

  claim every earlier: [Report] {
    if (old self).holds(earlier) { @holds(earlier + reports) }
  }

  claim @hides_as_much_as(old self) by { table.including_hides_as_much(@table, old @table) }

  @table.report_all(reports)
}

// Adds another table's reports to this one, as if they'd been made here. It takes the later of the
// two starts, since that's when both had begun to record.
pub fn LastSeen.merge(edit self, other: LastSeen) fails Mismatch {
  claim succeeds == (old @size_in_bytes() == other.size_in_bytes() and old @seed() == other.seed())
  claim if succeeds { @keeps(old self) and @keeps(other) } else { identical(self, old self) } by {
    if succeeds {
      table.including_is_safe(@table, old @table)
      table.including_is_safe(@table, other.table)
    }
  }

  claim if succeeds { @start() == max(old @start(), other.start()) }
  claim every ours: [Report], theirs: [Report] {
    if succeeds and (old self).holds(ours) and other.holds(theirs) { @holds(ours + theirs) }
  }

  claim if succeeds { @hides_as_much_as(old self) and @hides_as_much_as(other) } by {
    table.including_hides_as_much(@table, old @table)
    table.including_hides_as_much(@table, other.table)
  }

  claim never allocates

  @table.merge(other.table)
  @start = max(@start, other.start)
}

// Does what merging a copy of the other table at this one's size would, without making the copy. It
// only fails if the seeds differ.
pub fn LastSeen.merge_any_size(edit self, other: LastSeen) fails Mismatch {
  claim succeeds == (old @seed() == other.seed())
  claim if succeeds {
    @keeps(old self) and @allows_all_of(other)
  } else {
    identical(self, old self)
  } by {
    if succeeds {
      table.including_is_safe(@table, old @table)
      table.including_is_safe(@table, other.table)
    }
  }

  claim if succeeds { @start() == max(old @start(), other.start()) }
  claim if succeeds { @newest() == later(old @newest(), other.newest()) }

  claim if succeeds { @hides_as_much_as(old self) and @hides_as_much_as(other) } by {
    table.including_hides_as_much(@table, old @table)
    table.including_hides_as_much(@table, other.table)
  }

  claim never allocates

  @table.merge_any_size(other.table)
  @start = max(@start, other.start)
}

// Returns a copy at another size, with the same seed, start and newest time. At a whole multiple of
// this table's size, every key has the times that it had. At any other, they may be looser.
pub fn LastSeen.resized(self, size_in_bytes: ByteCount) -> LastSeen {
  claim result.size_in_bytes() == size_in_bytes / 64 * 64 and result.seed() == @seed()
  claim result.start() == @start() and result.newest() == @newest()
  claim result.allows_all_of(self) by { table.including_is_safe(result.table, @table) }
  claim if result.size_in_bytes() % @size_in_bytes() == 0 {
    every key: [u8] { result.latest(key) == @latest(key) }
      and (result.size_in_bytes() > @size_in_bytes() or result == self)
  } by {
    table.multiple_adds_nothing(result.table, @table)
  }

  claim result.hides_as_much_as(self) by { table.including_hides_as_much(result.table, @table) }
  claim if result.size_in_bytes() % @size_in_bytes() == 0 { @hides_as_much_as(result) } by {
    table.including_hides_as_much(@table, result.table)
  }

  LastSeen { table: @table.resized(size_in_bytes), start: @start }
}

// Corrects a table whose clock was out by one amount all along. Its reports then count as made that
// much later, or earlier for a negative offset, and old ones may be rounded once more. The start
// moves too, unless it's the earliest moment, so use `shift_reports` if that was right. It fails,
// and changes nothing, unless the offset is a whole number of five-minute steps.
pub fn LastSeen.shift(edit self, offset: Duration) fails UnevenOffset {
  claim @is_after_shift(old self, offset, succeeds)
  claim if succeeds { @start() == moved_start(old @start(), offset) }

  claim if succeeds {
    every key: [u8], at: Moment {
      if (old self).allows(key, at) and is_away_from_ends(at, offset) { @allows(key, at + offset) }
    }
  } by {
    if offset != 0us { table.bound_shifts(@table, old @table, offset / 5m, key) }
  }

  claim if succeeds {
    every key: [u8] { @has_moved(old self, key, offset) }
  } by {
    if offset != 0us { table.bound_shifts(@table, old @table, offset / 5m, key) }
  }

  claim never allocates

  @table.shift(offset)
  if @start != earliest_moment { @start += offset }
}

// Does what `shift` does to the reports, and leaves the start exactly as it is. It's for a table
// whose start came from a right clock.
pub fn LastSeen.shift_reports(edit self, offset: Duration) fails UnevenOffset {
  claim @is_after_shift(old self, offset, succeeds)
  claim @start() == old @start()

  claim never allocates

  @table.shift(offset)
}

// Returns the latest that a key could have been seen, or none if it certainly never was. A key that
// was never reported can have a time too, from others that share its cells.
pub fn LastSeen.latest(self, key: [u8]) -> Moment? {
  reported = @table.bound(key).map(tick => ticks.end_of(tick))
  if @start == earliest_moment { return reported }

  // Any key may have been seen just before the table began.
  unrecorded = @start - 1us
  max(reported else unrecorded, unrecorded)
}

// Returns true only if the key wasn't seen at or after `since`. False means that it may have been,
// which is so for any moment before the start.
pub fn LastSeen.is_idle_since(self, key: [u8], since: Moment) -> Bool {
  claim result == not @allows(key, since)
  claim if result { since >= @start() }

  latest = @latest(key) else return true
  latest < since
}

// Returns the share of never-reported keys that wouldn't be called idle since a moment, rounded up.
// Before the start, that's all of them. It reads the whole table.
pub fn LastSeen.hidden_share(self, since: Moment) -> Share {
  claim if since < @start() { result == 1_000_000 }
  claim if result == 0 {
    every key: [u8] { @is_idle_since(key, since) }
  }

  claim never allocates

  if since < @start { return table.whole_share }

  // A tick from before any Moment, which only forged bytes have, counts as the earliest one.
  @table.hidden_share(if since == earliest_moment { 0 } else { ticks.containing(since) })
}

// Returns the last microsecond of the five-minute step that holds the newest report, or none if
// there are no reports. It ignores the start, and reads the whole table.
pub fn LastSeen.newest(self) -> Moment? {
  claim every reports: [Report] {
    if @holds(reports) { is_newest_time(result, reports) }
  }

  ticks.end_of(try @table.newest())
}

// Returns the table as bytes to store or send, which are a little larger than it is.
pub fn LastSeen.to_bytes(self) -> List<u8> {
  claim LastSeen.from_bytes(result) == self

  saved.encode(@table, @start)
}

pub fn LastSeen.from_bytes(data: [u8]) -> LastSeen fails LoadError {
  (loaded, start) = saved.decode(data, :last)
  LastSeen { table: loaded, start }
}

// Bounds when each key was first seen.
pub type FirstSeen { internal table: Table } where table.side == :first

pub FirstSeen is Equal

// Allow about 8 bytes for each key that was seen before the moment you'll ask about. The seed
// chooses which keys share cells.
pub fn FirstSeen.new(size_in_bytes: ByteCount, seed: u64 = 0) -> FirstSeen {
  claim result.size_in_bytes() == size_in_bytes / 64 * 64 and result.seed() == seed
  claim every key: [u8] { result.earliest(key) is none }
  claim result.holds([])

  FirstSeen { table: Table.new(:first, size_in_bytes, seed) }
}

pub fn FirstSeen.size_in_bytes(self) -> Int { @table.size_in_bytes() }

pub fn FirstSeen.seed(self) -> u64 { @table.seed }

// Records that a key was seen. Reports can come in any order, and repeating one changes nothing.
pub fn FirstSeen.report(edit self, key: [u8], at: Moment) {
  claim @allows(key, at)
  claim @keeps(old self) by { table.including_is_safe(@table, old @table) }
  claim every earlier: [Report] {
    if (old self).holds(earlier) { @holds(earlier + [Report { key, at }]) }
  }

  claim @hides_as_much_as(old self) by { table.including_hides_as_much(@table, old @table) }

  claim never allocates

  @table.report(key, at)
}

// Does what calling `report` on each would, and is faster on a table that doesn't fit in the cache.
pub fn FirstSeen.report_all(edit self, reports: [Report]) {
  claim every report in reports { @allows(report.key, report.at) }
  claim @keeps(old self) by { table.including_is_safe(@table, old @table) }
  claim every earlier: [Report] {
    if (old self).holds(earlier) { @holds(earlier + reports) }
  }

  claim @hides_as_much_as(old self) by { table.including_hides_as_much(@table, old @table) }

  @table.report_all(reports)
}

// Adds another table's reports to this one, as if they'd been made here.
pub fn FirstSeen.merge(edit self, other: FirstSeen) fails Mismatch {
  claim succeeds == (old @size_in_bytes() == other.size_in_bytes() and old @seed() == other.seed())
  claim if succeeds { @keeps(old self) and @keeps(other) } else { identical(self, old self) } by {
    if succeeds {
      table.including_is_safe(@table, old @table)
      table.including_is_safe(@table, other.table)
    }
  }

  claim every ours: [Report], theirs: [Report] {
    if succeeds and (old self).holds(ours) and other.holds(theirs) { @holds(ours + theirs) }
  }

  claim if succeeds { @hides_as_much_as(old self) and @hides_as_much_as(other) } by {
    table.including_hides_as_much(@table, old @table)
    table.including_hides_as_much(@table, other.table)
  }

  claim never allocates

  @table.merge(other.table)
}

// Does what merging a copy of the other table at this one's size would, without making the copy. It
// only fails if the seeds differ.
pub fn FirstSeen.merge_any_size(edit self, other: FirstSeen) fails Mismatch {
  claim succeeds == (old @seed() == other.seed())
  claim if succeeds {
    @keeps(old self) and @allows_all_of(other)
  } else {
    identical(self, old self)
  } by {
    if succeeds {
      table.including_is_safe(@table, old @table)
      table.including_is_safe(@table, other.table)
    }
  }

  claim if succeeds { @newest() == later(old @newest(), other.newest()) }

  claim if succeeds { @hides_as_much_as(old self) and @hides_as_much_as(other) } by {
    table.including_hides_as_much(@table, old @table)
    table.including_hides_as_much(@table, other.table)
  }

  claim never allocates

  @table.merge_any_size(other.table)
}

// Returns a copy at another size, with the same seed and newest time. At a whole multiple of this
// table's size, every key has the times that it had. At any other, they may be looser.
pub fn FirstSeen.resized(self, size_in_bytes: ByteCount) -> FirstSeen {
  claim result.size_in_bytes() == size_in_bytes / 64 * 64 and result.seed() == @seed()
  claim result.newest() == @newest()
  claim result.allows_all_of(self) by { table.including_is_safe(result.table, @table) }
  claim if result.size_in_bytes() % @size_in_bytes() == 0 {
    every key: [u8] { result.earliest(key) == @earliest(key) }
      and (result.size_in_bytes() > @size_in_bytes() or result == self)
  } by {
    table.multiple_adds_nothing(result.table, @table)
  }

  claim result.hides_as_much_as(self) by { table.including_hides_as_much(result.table, @table) }
  claim if result.size_in_bytes() % @size_in_bytes() == 0 { @hides_as_much_as(result) } by {
    table.including_hides_as_much(@table, result.table)
  }

  FirstSeen { table: @table.resized(size_in_bytes) }
}

// Corrects a table whose clock was out by one amount all along. Its reports then count as made that
// much later, or earlier for a negative offset, and old ones may be rounded once more. It fails,
// and changes nothing, unless the offset is a whole number of five-minute steps.
pub fn FirstSeen.shift(edit self, offset: Duration) fails UnevenOffset {
  claim succeeds == is_whole_steps(offset)
  claim if fails or offset == 0us { identical(self, old self) }
  claim @size_in_bytes() == old @size_in_bytes() and @seed() == old @seed()
  claim if succeeds { is_moved_newest(@newest(), old @newest(), offset) }

  claim if succeeds {
    every key: [u8], at: Moment {
      if (old self).allows(key, at) { @allows(key, at + offset) }
    }
  } by {
    if offset != 0us { table.bound_shifts(@table, old @table, offset / 5m, key) }
  }

  claim if succeeds {
    every key: [u8] { @has_moved(old self, key, offset) }
  } by {
    if offset != 0us { table.bound_shifts(@table, old @table, offset / 5m, key) }
  }

  claim never allocates

  @table.shift(offset)
}

// Returns the earliest that a key could have been reported, or none if it certainly never was. A
// key that was never reported can have a time too, from others that share its cells.
pub fn FirstSeen.earliest(self, key: [u8]) -> Moment? { ticks.start_of(try @table.bound(key)) }

// Returns the share of never-reported keys that would be given a first time before a moment,
// rounded up. It reads the whole table.
pub fn FirstSeen.hidden_share(self, before: Moment) -> Share {
  claim if result == 0 {
    every key: [u8] { not (@earliest(key) is some(first) and first < before) }
  }

  claim never allocates

  if before == earliest_moment { return 0 }
  @table.hidden_share(ticks.containing(before - 1us))
}

// Returns the last microsecond of the five-minute step that holds the newest report, or none if
// there are no reports. It reads the whole table.
pub fn FirstSeen.newest(self) -> Moment? {
  claim every reports: [Report] {
    if @holds(reports) { is_newest_time(result, reports) }
  }

  ticks.end_of(try @table.newest())
}

// Returns the table as bytes to store or send, which are a little larger than it is.
pub fn FirstSeen.to_bytes(self) -> List<u8> {
  claim FirstSeen.from_bytes(result) == self

  saved.encode(@table, earliest_moment)
}

pub fn FirstSeen.from_bytes(data: [u8]) -> FirstSeen fails LoadError {
  FirstSeen { table: saved.decode(data, :first).0 }
}
