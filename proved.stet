// The package's promises over a whole life of a table, in terms of what a user calls. This file is
// only here for its proofs, and users can't import it.

import ./lastseen { FirstSeen, LastSeen, Report }

// Everything that can change a table.
pub type Step<T> = report(Report) | report_all([Report]) | merge(T) | save_and_load

// Whatever the table held before and whatever happens to it afterward, the key's last time is never
// earlier than a report, and the key is never called idle since that report or any earlier moment.
pub fn last_is_never_early(edit seen: LastSeen, key: [u8], at: Moment, steps: [Step<LastSeen>]) {
  claim seen.latest(key) is some(latest) and latest >= at
  claim every since: Moment {
    if seen.is_idle_since(key, since) { at < since }
  }

  seen.report(key, at)
  for step in steps {
    invariant seen.allows(key, at)

    match step {
      :report(other) => seen.report(other.key, other.at)
      :report_all(others) => seen.report_all(others)
      :merge(other) => seen.merge(other) catch _ {}
      :save_and_load => seen = LastSeen.from_bytes(seen.to_bytes())
    }
  }
}

// In the same way, its first time is never later than a report.
pub fn first_is_never_late(edit seen: FirstSeen, key: [u8], at: Moment, steps: [Step<FirstSeen>]) {
  claim seen.earliest(key) is some(earliest) and earliest <= at

  seen.report(key, at)
  for step in steps {
    invariant seen.allows(key, at)

    match step {
      :report(other) => seen.report(other.key, other.at)
      :report_all(others) => seen.report_all(others)
      :merge(other) => seen.merge(other) catch _ {}
      :save_and_load => seen = FirstSeen.from_bytes(seen.to_bytes())
    }
  }
}
