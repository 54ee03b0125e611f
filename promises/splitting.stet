// How reports are split between servers changes no answer, if their tables have one size.

part of proved

// One table gets some reports one at a time. The same reports, in any order and with any repeats,
// are split between servers, whose tables are saved, loaded and merged. If the one table has the
// latest of the servers' starts, no answer differs.
pub fn last_ignores_split_of_reports(
  size: ByteCount,
  seed: u64,
  reports: [Report],
  servers: [[Report]],
  starts: [Moment],
) -> (LastSeen, LastSeen) {
  proved require same_reports(reports, servers.flat_map(batch => batch))
  proved require starts.size == servers.size
  claim succeeds and result.0 == result.1
  claim succeeds and every key: [u8] { result.0.latest(key) == result.1.latest(key) }
  claim succeeds and result.0.start() == result.1.start() and result.0.newest() == result.1.newest()

  all = servers.flat_map(batch => batch)
  var merged = LastSeen.new(size, earliest_moment, seed)
  for i, batch in servers {
    spec done = servers[..i].flat_map(each => each)

    invariant merged.holds(done)
    invariant merged.start() == (starts[..i].max() else earliest_moment)

    var server = LastSeen.new(size, starts[i], seed)
    server.report_all(batch)
    merged.merge(LastSeen.from_bytes(server.to_bytes()))
  }

  single = last_of(size, starts.max() else earliest_moment, seed, reports)
  proof single.ignores_order(reports, merged, all)
  (single, merged)
}

fn last_of(size: ByteCount, start: Moment, seed: u64, reports: [Report]) -> LastSeen {
  var seen = LastSeen.new(size, start, seed)
  for i, report in reports {
    invariant seen.holds(reports[..i]) and seen.start() == start

    seen.report(report.key, report.at)
  }

  seen
}

// The same is true of first times.
pub fn first_ignores_split_of_reports(
  size: ByteCount,
  seed: u64,
  reports: [Report],
  servers: [[Report]],
) -> (FirstSeen, FirstSeen) {
  proved require same_reports(reports, servers.flat_map(batch => batch))
  claim succeeds and result.0 == result.1
  claim succeeds and every key: [u8] { result.0.earliest(key) == result.1.earliest(key) }
  claim succeeds and result.0.newest() == result.1.newest()

  all = servers.flat_map(batch => batch)
  var merged = FirstSeen.new(size, seed)
  for i, batch in servers {
    spec done = servers[..i].flat_map(each => each)

    invariant merged.holds(done)

    prove all == done + batch + servers[i + 1..].flat_map(each => each)

    var server = FirstSeen.new(size, seed)
    server.report_all(batch)
    merged.merge(FirstSeen.from_bytes(server.to_bytes()))
  }

  single = first_of(size, seed, reports)
  proof single.ignores_order(reports, merged, all)
  (single, merged)
}

fn first_of(size: ByteCount, seed: u64, reports: [Report]) -> FirstSeen {
  var seen = FirstSeen.new(size, seed)
  for i, report in reports {
    invariant seen.holds(reports[..i])

    seen.report(report.key, report.at)
  }

  seen
}
