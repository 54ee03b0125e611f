// Checks that a LastSeen says nothing about the time before it began.

import lastseen { FirstSeen, LastSeen, Report }

const day = 24h
const christmas = Moment.from_seconds(1_798_156_800)  // 2026-12-25

test "a table that's a week old calls no key idle for 180 days" {
  now = christmas + 7 * day
  var seen = LastSeen.new(1_000_000, christmas)

  // Each key was last used in the past 180 days, but the table only heard of the last week's uses.
  ids = List.filled_by(100_000, id => id)
  for id in ids {
    at = now - 180 * day / ids.size * id
    if at >= christmas { seen.report("key {id}", at) }
  }

  expect ids.count(id => seen.is_idle_since("key {id}", now - 180 * day)) == 0
}

// All that a server saw, including what came before it began to record.
data Server { start: Moment, sightings: List<(u8, Moment)> }

fn Server.table(self) -> LastSeen {
  var seen = LastSeen.new(64, @start)
  for (key, at) in @sightings {
    if at >= @start { seen.report([key], at) }
  }

  seen
}

test "no key is idle since any server saw it, recorded or not" (
  ours: Server,
  others: List<Server>,
) {
  var seen = ours.table()
  for other in others { seen.merge(LastSeen.from_bytes(other.table().to_bytes())) }

  for server in [ours] + others {
    for (key, at) in server.sightings {
      expect not seen.is_idle_since([key], at)
      expect seen.latest([key]) is some(latest) and latest >= at
    }
  }
}

test "a start is exact, and no report, save or load changes it" (start: Moment, at: Moment) {
  var seen = LastSeen.new(64, start)
  seen.report("heron", at)
  seen.report_all([Report { key: "otter", at }])
  expect seen.start() == start

  loaded = LastSeen.from_bytes(seen.to_bytes())
  expect loaded.start() == start and loaded == seen
  expect FirstSeen.from_bytes(seen.to_bytes()) fails :wrong_kind
}

test "tables that differ only in their starts aren't equal" {
  expect LastSeen.new(1_000_000, christmas + each(1us, 150s)) != LastSeen.new(1_000_000, christmas)
}
