// Compares the tables with a plain list of every report, using only what a user can call.

import lastseen { ByteCount, FirstSeen, LastSeen, Report, earliest_moment }
import random
import ./helpers { Tables, new_year_2026 }

data Sighting { key: Text, at: Moment }

// Returns reports in no order, from 50 keys. The seed also chooses how far apart they are, from
// microseconds to millennia.
fn sightings(seed: u64, count: Size) -> List<Sighting> {
  var rng = random.new(seed), all = List<Sighting>()
  spread = 1 << rng.below(58)
  for _ in 0..count {
    offset = 1us * (rng.below(2 * spread) - spread)
    all.push(Sighting { key: "key {rng.below(50)}", at: new_year_2026 + offset })
  }

  all
}

fn tables_of(reports: [Sighting], size: ByteCount, start: Moment = earliest_moment) -> Tables {
  var tables = Tables.new(size, start)
  for report in reports { tables.report(report.key, report.at) }
  tables
}

test "every report lies between its key's bounds, however full the table" (seed: u64, count: u8) {
  reports = sightings(seed, count)
  Tables { first, last } = tables_of(reports, 128)
  for report in reports {
    expect first.earliest(report.key) is some(earliest) and earliest <= report.at
    expect last.latest(report.key) is some(latest) and latest >= report.at
    expect not last.is_idle_since(report.key, report.at)
  }
}

test "with room to spare, a bound is within five minutes and a seventh of its age" (seed: u64) {
  reports = sightings(seed, 20)
  Tables { first, last } = tables_of(reports, 64 * 128)
  newest = reports.map(report => report.at).max() else panic("there are reports")

  for report in reports {
    times = reports.filter(other => other.key == report.key).map(other => other.at)
    slack = 5m + (newest - report.at + 5m) / 7
    if times.min() == report.at {
      expect first.earliest(report.key) is some(earliest) and report.at - earliest < slack
    }

    if times.max() == report.at {
      expect last.latest(report.key) is some(latest) and latest - report.at < slack
    }
  }
}

test "neither the order of reports nor repeating them changes a table" (seed: u64, count: u8) {
  reports = sightings(seed, count)
  in_order = reports.sorted_by(report => report.at)
  expect tables_of(reports, 128) == tables_of(in_order, 128)
  expect tables_of(reports, 128) == tables_of(in_order.reversed() + reports, 128)
}

test "a batch does what its reports would do one at a time" (seed: u64, count: u8) {
  reports = sightings(seed, count)
  batch = reports.map(report => Report { key: report.key, at: report.at })

  var first = FirstSeen.new(256), last = LastSeen.new(256, earliest_moment)
  first.report_all(batch)
  last.report_all(batch)
  expect Tables { first, last } == tables_of(reports, 256)
}

test "merged tables equal one that had all of their reports" (seed: u64, a: u8, b: u8) {
  // Their reports have different spreads, so the tables have different references.
  ours = sightings(seed, a)
  theirs = sightings(~seed, b)

  var merged = tables_of(ours, 256)
  merged.merge(tables_of(theirs, 256))
  expect merged == tables_of(ours + theirs, 256)
}

test "a start raises each last time to just before it, and does no more" (seed: u64, pick: u8) {
  reports = sightings(seed, 40)
  start = reports[pick % 40].at + each(-1us, 0us, 1us, 5m)
  whole = tables_of(reports, 256).last
  last = tables_of(reports, 256, start).last

  for id in 0..50 {
    key = "key {id}"
    expect last.latest(key)
      == if whole.latest(key) is some(at) and at >= start { at } else { start - 1us }
    for since in reports.map(report => report.at) + [start - 1us, start] {
      expect last.is_idle_since(key, since) == (since >= start and whole.is_idle_since(key, since))
    }
  }
}

test "the newest time ends the newest report's step, whatever the start" (
  seed: u64,
  count: u8,
  start: Moment,
) {
  reports = sightings(seed, count)
  Tables { first, last } = tables_of(reports, 64 * 7, start)
  expected = reports.map(report => report.at.round_down(5m) + 5m - 1us).max()
  expect first.newest() == expected and last.newest() == expected
}

// Small enough that sizes often divide each other, and that keys often share cells.
type BlockCount = Int where 1 <= it <= 12

test "no resize makes a key's history shorter, or changes the start or the newest time" (
  seed: u64,
  count: u8,
  start: Moment,
  from: BlockCount,
  to: BlockCount,
) {
  Tables { first, last } = tables_of(sightings(seed, count), 64 * from, start)
  new_first = first.resized(64 * to)
  new_last = last.resized(64 * to)
  expect new_first.newest() == first.newest() and new_last.newest() == last.newest()
  expect new_last.start() == start

  for id in 0..100 {  // Half of these are never reported.
    key = "key {id}"
    if first.earliest(key) is some(was) { expect new_first.earliest(key) is some(at) and at <= was }
    if last.latest(key) is some(was) { expect new_last.latest(key) is some(at) and at >= was }
  }
}

test "growing by a whole multiple changes no key's times" (
  seed: u64,
  count: u8,
  from: BlockCount,
  times: BlockCount,
) {
  Tables { first, last } = tables_of(sightings(seed, count), 64 * from)
  new_first = first.resized(64 * from * times)
  new_last = last.resized(64 * from * times)
  for id in 0..100 {
    key = "key {id}"
    expect new_first.earliest(key) == first.earliest(key)
    expect new_last.latest(key) == last.latest(key)
  }
}

test "at a size that divides all of its sizes, a table is one that always had that size" (
  seed: u64,
  base: BlockCount,
  multiples: [BlockCount; 3],
) {
  var tables = Tables.new(64 * base), all = List<Sighting>()
  for i, multiple in multiples {
    tables = tables.resized(64 * base * multiple)
    for report in sightings(seed +% u64(i), 30) {
      tables.report(report.key, report.at)
      all.push(report)
    }
  }

  expect tables.resized(64 * base) == tables_of(all, 64 * base)
}

test "any resize is the same as growing to a common multiple and then shrinking" (
  seed: u64,
  count: u8,
  from: BlockCount,
  to: BlockCount,
) {
  tables = tables_of(sightings(seed, count), 64 * from)
  expect tables.resized(64 * to) == tables.resized(64 * from * to).resized(64 * to)
}

test "resizing and then merging is the same as merging and then resizing" (
  seed: u64,
  starts: [Moment; 2],
  from: BlockCount,
  to: BlockCount,
) {
  var ours = tables_of(sightings(seed, 30), 64 * from, starts[0])
  theirs = tables_of(sightings(~seed, 30), 64 * from, starts[1])

  var resized_first = ours.resized(64 * to)
  resized_first.merge(theirs.resized(64 * to))

  ours.merge(theirs)
  expect resized_first == ours.resized(64 * to)
}

test "a merge across sizes is the same as resizing the other table and merging that" (
  seed: u64,
  starts: [Moment; 2],
  our_blocks: BlockCount,
  their_blocks: BlockCount,
) {
  var ours = tables_of(sightings(seed, 30), 64 * our_blocks, starts[0])
  theirs = tables_of(sightings(~seed, 30), 64 * their_blocks, starts[1])

  var expected = theirs.resized(64 * our_blocks)
  expected.merge(ours)

  ours.merge_any_size(theirs)
  expect ours == expected
}

type Event = report(Sighting) | merge(OtherTables)

// The seed chooses their sightings.
data OtherTables { seed: u64, blocks: BlockCount, start: Moment }

fn tables_after(events: [Event], size: ByteCount) -> Tables {
  var tables = Tables.new(size)
  for event in events {
    match event {
      :report(report) => tables.report(report.key, report.at)
      :merge(other) =>
        tables.merge_any_size(tables_of(sightings(other.seed, 10), 64 * other.blocks, other.start))
    }
  }

  tables
}

test "the order of reports and of merges across sizes changes no table" (
  seed: u64,
  blocks: BlockCount,
  others: [OtherTables; 3],
) {
  events = sightings(seed, 20).map(report => Event.report(report))
    + others.map(other => Event.merge(other))
  var shuffled = events + events, rng = random.new(seed)
  rng.shuffle(edit shuffled)
  expect tables_after(shuffled, 64 * blocks) == tables_after(events, 64 * blocks)
}

fn shares_of(tables: Tables, moment: Moment) -> [Int; 2] {
  [tables.first.hidden_share(moment), tables.last.hidden_share(moment)]
}

test "no report, merge or resize lowers a hidden share, and growing by a multiple keeps it" (
  seed: u64,
  from: BlockCount,
  to: BlockCount,
) {
  reports = sightings(seed, 60)
  ours = tables_of(reports[..30], 64 * from)
  theirs = tables_of(reports[30..], 64 * to)

  var merged = copy ours
  merged.merge_any_size(theirs)
  told = tables_of(reports[..31], 64 * from)
  resized = ours.resized(64 * to)
  grown = ours.resized(64 * from * to)

  for report in reports {
    expect shares_of(grown, report.at) == shares_of(ours, report.at)
    for (was, now) in [(ours, told), (ours, resized), (ours, merged), (theirs, merged)] {
      for kind in 0..2 {
        expect shares_of(now, report.at)[kind] >= shares_of(was, report.at)[kind]
      }
    }
  }
}

test "a hidden share is zero just beyond the furthest time that a key has" (
  seed: u64,
  blocks: BlockCount,
) {
  reports = sightings(seed, 20)
  Tables { first, last } = tables_of(reports, 64 * blocks)
  oldest = reports.filter_map(report => first.earliest(report.key)).min() else panic("there's one")
  newest = reports.filter_map(report => last.latest(report.key)).max() else panic("there's one")
  expect first.hidden_share(oldest) == 0 and first.hidden_share(oldest + 1us) > 0
  expect last.hidden_share(newest + 1us) == 0 and last.hidden_share(newest) > 0
}

// Returns a whole number of steps, either way, from none to more than it takes to leave time.
fn offset_from(seed: u64) -> Duration {
  var rng = random.new(~seed)
  spread = min(1 << rng.below(33), 3_000_000_000)
  5m * (rng.below(2 * spread) - spread)
}

fn moved(reports: [Sighting], offset: Duration) -> List<Sighting> {
  reports.map(report => Sighting { key: report.key, at: report.at + offset })
}

fn shifted(take tables: Tables, offset: Duration) -> Tables {
  tables.shift(offset)
  tables
}

test "a shifted table is one that was told of each report, and each time it gave, moved" (
  seed: u64,
  count: u8,
  blocks: BlockCount,
  start: Moment,
) {
  reports = sightings(seed, count)
  offset = offset_from(seed)
  Tables { first, last } = tables_of(reports, 64 * blocks)

  new_start = if start == earliest_moment { start } else { start + offset }
  var expected = tables_of(moved(reports, offset), 64 * blocks, new_start)
  for report in reports {
    expected.first.report(
      report.key,
      (first.earliest(report.key) else panic("it has one")) + offset,
    )
    expected.last.report(report.key, (last.latest(report.key) else panic("it has one")) + offset)
  }

  expect shifted(tables_of(reports, 64 * blocks, start), offset) == expected
}

test "if all reports are within 80 minutes, a shift rounds none of them" (
  seed: u64,
  blocks: BlockCount,
) {
  var rng = random.new(seed), reports = List<Sighting>()
  for id in 0..50 {
    reports.push(Sighting { key: "key {id}", at: new_year_2026 + 1s * rng.below(80 * 60) })
  }

  offset = offset_from(seed)
  expect shifted(tables_of(reports, 64 * blocks), offset)
    == tables_of(moved(reports, offset), 64 * blocks)
}

test "answers stay safe through shifts, with reports, merges, resizes and saves between them" (
  seed: u64,
  sizes: [BlockCount; 4],
) {
  var tables = Tables.new(64), all = List<Sighting>()
  for i, blocks in sizes {
    reports = sightings(seed +% u64(i), 20)
    for report in reports[..10] { tables.report(report.key, report.at) }
    tables.merge_any_size(tables_of(reports[10..], 128))

    offset = offset_from(seed +% u64(i))
    tables.shift(offset)
    all = moved(all + reports, offset)
    tables = tables.saved_and_loaded().resized(64 * blocks)

    Tables { first, last } = tables
    newest = all.map(report => report.at).max() else panic("there are reports")
    expect last.newest() is some(at) and 0us <= at - newest < 5m and first.newest() == at
    for report in all {
      expect first.earliest(report.key) is some(earliest) and earliest <= report.at
      expect last.latest(report.key) is some(latest) and latest >= report.at
      expect not last.is_idle_since(report.key, report.at)
    }
  }
}

test "once its reports are corrected, a table has its true start, and no key is idle too soon" (
  seed: u64,
  count: u8,
  blocks: BlockCount,
  start: Moment,
) {
  reports = sightings(seed, count)
  offset = offset_from(seed)
  var last = tables_of(reports, 64 * blocks, start).last
  last.shift_reports(offset)

  expect last.start() == start
  expect start == earliest_moment or not last.is_idle_since("unreported", start - 1us)
  for report in moved(reports, offset) { expect not last.is_idle_since(report.key, report.at) }
}

test "shifting just the reports is the same as shifting them, and then giving the table its start" (
  seed: u64,
  count: u8,
  blocks: BlockCount,
  start: Moment,
) {
  reports = sightings(seed, count)
  offset = offset_from(seed)
  var last = tables_of(reports, 64 * blocks, start).last
  last.shift_reports(offset)

  var expected = shifted(tables_of(reports, 64 * blocks), offset).last
  expected.merge(LastSeen.new(64 * blocks, start))
  expect last == expected and last.to_bytes() == expected.to_bytes()
}
