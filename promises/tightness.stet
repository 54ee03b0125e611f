// However full a table is, its times stay near its reports, so every key goes idle in the end.

part of proved

// The harm that rounding must never do, worded without cells or hashes. However keys collide, all
// of them look idle five minutes after the newest report, or at the start if that's later.
pub proof fn keys_go_idle_at_one_size(
  seen: LastSeen,
  reports: [Report],
  key: [u8],
  newest: Moment,
) {
  require seen.holds(reports), every report in reports { report.at <= newest }
  claim every since: Moment {
    if since - newest > 5m and since >= seen.start() { seen.is_idle_since(key, since) }
  }

  seen.stays_close(reports, key, newest, newest)
}

// A table that has been resized no longer `holds` its reports. But by `last_shrinks_back`, its copy
// at 64 bytes does, if it hasn't been shifted. It's never looser than that copy, so its keys still
// go idle, and its newest time is still right.
pub proof fn keys_go_idle_after_resizing(
  seen: LastSeen,
  small: LastSeen,
  reports: [Report],
  key: [u8],
  newest: Moment,
) {
  require small == seen.resized(64), small.holds(reports)
  require every report in reports { report.at <= newest }
  claim lastseen.is_newest_time(seen.newest(), reports)
  claim every since: Moment {
    if since - newest > 5m and since >= seen.start() { seen.is_idle_since(key, since) }
  }

  keys_go_idle_at_one_size(small, reports, key, newest)
}

// In the same way, no key's first time is much before the oldest report.
pub proof fn first_times_stay_near_at_one_size(
  seen: FirstSeen,
  reports: [Report],
  key: [u8],
  oldest: Moment,
  newest: Moment,
) {
  require seen.holds(reports),
    oldest <= newest,
    every report in reports { oldest <= report.at <= newest }
  claim if seen.earliest(key) is some(earliest) { oldest - earliest <= 5m + (newest - oldest) / 7 }

  seen.stays_close(reports, key, oldest, newest)
}

// Nor is it in a table that has been resized.
pub proof fn first_times_stay_near_after_resizing(
  seen: FirstSeen,
  small: FirstSeen,
  reports: [Report],
  key: [u8],
  oldest: Moment,
  newest: Moment,
) {
  require small == seen.resized(64), small.holds(reports)
  require oldest <= newest, every report in reports { oldest <= report.at <= newest }
  claim lastseen.is_newest_time(seen.newest(), reports)
  claim if seen.earliest(key) is some(earliest) { oldest - earliest <= 5m + (newest - oldest) / 7 }

  first_times_stay_near_at_one_size(small, reports, key, oldest, newest)
}
