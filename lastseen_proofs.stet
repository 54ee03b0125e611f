// The lemmas that an importer can cite, about a table that `holds` a list of reports.

part of lastseen

// Tables that have the same start and have had the same reports are equal, in whatever order and
// however they were merged.
pub proof fn LastSeen.ignores_order(self, ours: [Report], other: LastSeen, theirs: [Report]) {
  require @size_in_bytes() == other.size_in_bytes(), @seed() == other.seed()
  require @start() == other.start()
  require @holds(ours), other.holds(theirs), model.same_reports(ours, theirs)
  claim self == other

  table.same_reports_same_table(@table, ours, other.table, theirs)
}

// A start changes only what's said of the time before it. For any other moment, a table answers
// like one that has the same reports as its whole history.
pub proof fn LastSeen.agrees_from_start(self, whole: LastSeen, reports: [Report], key: [u8]) {
  require @size_in_bytes() == whole.size_in_bytes(), @seed() == whole.seed()
  require @holds(reports), whole.holds(reports), whole.start() == earliest_moment
  claim every since: Moment {
    @is_idle_since(key, since) == (since >= @start() and whole.is_idle_since(key, since))
  }

  table.same_reports_same_table(@table, reports, whole.table, reports)
}

// Times don't creep. Unless it's hidden, a key that wasn't seen after `at` comes to look idle.
pub proof fn LastSeen.stays_close(self, reports: [Report], key: [u8], at: Moment, now: Moment) {
  require @holds(reports), not @hides(reports, key, at)
  require @table.layout().is_all_past(reports, key, now), at <= now
  claim if @latest(key) is some(latest) { latest <= at + max_error(now - at) or latest < @start() }

  table.bound_is_close(@table, reports, key, at, now)
}

// Tables that have had the same reports are equal, in whatever order and however they were merged.
pub proof fn FirstSeen.ignores_order(self, ours: [Report], other: FirstSeen, theirs: [Report]) {
  require @size_in_bytes() == other.size_in_bytes(), @seed() == other.seed()
  require @holds(ours), other.holds(theirs), model.same_reports(ours, theirs)
  claim self == other

  table.same_reports_same_table(@table, ours, other.table, theirs)
}

// Times don't creep. Unless it's hidden, a key that wasn't seen before `at` stays close to it.
pub proof fn FirstSeen.stays_close(self, reports: [Report], key: [u8], at: Moment, now: Moment) {
  require @holds(reports), not @hides(reports, key, at)
  require @table.layout().is_all_past(reports, key, now), at <= now
  claim if @earliest(key) is some(earliest) { earliest >= at - max_error(now - at) }

  table.bound_is_close(@table, reports, key, at, now)
}
