// Tests the README's rule for a table that has missed some reports.

import local/lastseen { FirstSeen }
import ./helpers { new_year_2024, utc }

const resumed = utc("2026-12-23T00:00:00")
const july = utc("2026-07-05T00:00:00")

// Returns a table that was saved the day before logo.png's only use.
fn after_a_crash() -> LastSeen {
  var seen = LastSeen.new(1_000_000, new_year_2024)
  seen.report("a.txt", utc("2026-12-21T00:00:00"))
  LastSeen.from_bytes(seen.to_bytes())
}

test "if lost reports can't be replayed, no key is idle since before recording resumed" {
  var seen = after_a_crash()
  expect seen.is_idle_since("logo.png", july)

  mend(edit seen, none, resumed)
  for key in ["logo.png", "a.txt"] {
    expect not seen.is_idle_since(key, july) and seen.is_idle_since(key, resumed)
    expect seen.latest(key) == utc("2026-12-22T23:59:59.999999")
  }

  expect seen.start() == resumed
}

test "a moved start holds up a merged table's cleanup for 180 days, whatever is replayed later" {
  var seen = after_a_crash(), merged = LastSeen.new(1_000_000, lastseen.earliest_moment)
  mend(edit seen, none, resumed)
  mend(edit seen, [Report { key: "logo.png", at: resumed - day }], resumed)
  merged.merge(seen)

  for days in [0, 179, 180] {
    now = resumed + days * day
    expect merged.is_idle_since("old.txt", now - 180 * day) == (days == 180)
  }
}

test "a replay gives the table that never crashed, even if it begins before the save" {
  reports = [
    Report { key: "a.txt", at: utc("2026-12-21T00:00:00") },
    Report { key: "logo.png", at: utc("2026-12-22T00:00:00") },
  ]

  var seen = after_a_crash(), whole = LastSeen.new(1_000_000, seen.start())
  whole.report_all(reports)
  mend(edit seen, reports, resumed)
  expect seen == whole
}

test "a replay mends a first time that's too late, but not one that's too early" {
  used = utc("2026-12-22T00:00:00")
  var crashed = FirstSeen.new(1_000_000), slow = FirstSeen.new(1_000_000)
  crashed.report("logo.png", resumed)
  slow.report("logo.png", Moment.epoch())
  expect crashed.earliest("logo.png") == resumed

  crashed.report("logo.png", used)
  slow.report("logo.png", used)
  expect crashed.earliest("logo.png") == used
  expect slow.earliest("logo.png") is some(first) and first <= Moment.epoch()
}

// What becomes of the reports in a gap. A crash and a missing daily piece both lose them.
type Fault = lost | behind(u32)

// All of a server's uses, at their true times. Its record is faulty between the gap's two moments.
data FaultyRecord { uses: List<(u8, Moment)>, gap: (Moment, Moment), fault: Fault, seed: u64 }

fn FaultyRecord.whole_since(self) -> Moment { max(@gap.0, @gap.1) }

fn FaultyRecord.is_in_gap(self, at: Moment) -> Bool { min(@gap.0, @gap.1) <= at < @whole_since() }

fn FaultyRecord.table(self, start: Moment = lastseen.earliest_moment) -> LastSeen {
  var seen = LastSeen.new(192, start, @seed)
  for (key, at) in @uses {
    if not @is_in_gap(at) {
      seen.report([key], at)
    } else if @fault is :behind(seconds) {
      seen.report([key], at - 1s * seconds)
    }
  }

  seen
}

test "once a gap is mended either way, no key is idle since it was really used" (
  record: FaultyRecord,
  can_replay: Bool,
) {
  logged = record.uses.filter(((_, at)) => record.is_in_gap(at)).map(((key, at)) => ([key], at))
  lost = logged.map(entry => Report { key: entry.0, at: entry.1 })

  var seen = record.table()
  mend(edit seen, if can_replay { lost[..] } else { none }, record.whole_since())
  for (key, at) in record.uses { expect not seen.is_idle_since([key], at) }
}

test "moving the start changes nothing else, and never moves it back" (
  record: FaultyRecord,
  start: Moment,
) {
  var seen = record.table(start)
  mend(edit seen, none, record.whole_since())
  expect seen == record.table(max(start, record.whole_since()))
}
