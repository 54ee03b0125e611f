// The package's promises over a whole life of a table, in terms of what a user calls. This file is
// only here for its proofs, and users can't import it. Each promise has a part in promises/.

part promises/safety, promises/tightness, promises/order, promises/splitting, promises/resizing

import ./core/model { same_reports }
import ./core/overlap
import ./core/table { Table }
import ./core/ticks { is_whole_steps }
import ./lastseen { ByteCount, FirstSeen, LastSeen, Report, earliest_moment, moved_start }

// Everything that can happen to a LastSeen.
pub type LastEvent =
  | report(Report)
  | report_all([Report])
  | merge(LastSeen)
  | merge_any_size(LastSeen)
  | resize(ByteCount)
  | shift(Duration)
  | shift_reports(Duration)
  | save_and_load

// Makes the call that an event stands for, and fails if that's a merge or a shift that's refused.
fn LastEvent.apply_to(self, edit seen: LastSeen) {
  claim never panics  // So a table that was saved always loads.

  match self {
    :report(report) => seen.report(report.key, report.at)
    :report_all(reports) => seen.report_all(reports)
    :merge(other) => seen.merge(other)
    :merge_any_size(other) => seen.merge_any_size(other)
    :resize(size) => seen = seen.resized(size)
    :shift(offset) => seen.shift(offset)
    :shift_reports(offset) => seen.shift_reports(offset)
    :save_and_load => seen = LastSeen.from_bytes(seen.to_bytes()) catch _ { never }
  }
}

spec fn LastEvent.is_shift(self) -> Bool { self is :shift(_) | :shift_reports(_) }

// Returns how far an event moves reports, which is not at all unless it's a shift that succeeds.
spec fn LastEvent.offset(self) -> Duration {
  if self is :shift(offset) | :shift_reports(offset) and is_whole_steps(offset) {
    offset
  } else {
    0us
  }
}

// Everything that can happen to a FirstSeen. It has no start, so it has just one kind of shift.
pub type FirstEvent =
  | report(Report)
  | report_all([Report])
  | merge(FirstSeen)
  | merge_any_size(FirstSeen)
  | resize(ByteCount)
  | shift(Duration)
  | save_and_load

fn FirstEvent.apply_to(self, edit seen: FirstSeen) {
  claim never panics

  match self {
    :report(report) => seen.report(report.key, report.at)
    :report_all(reports) => seen.report_all(reports)
    :merge(other) => seen.merge(other)
    :merge_any_size(other) => seen.merge_any_size(other)
    :resize(size) => seen = seen.resized(size)
    :shift(offset) => seen.shift(offset)
    :save_and_load => seen = FirstSeen.from_bytes(seen.to_bytes()) catch _ { never }
  }
}

spec fn FirstEvent.is_shift(self) -> Bool { self is :shift(_) }

spec fn FirstEvent.offset(self) -> Duration {
  if self is :shift(offset) and is_whole_steps(offset) { offset } else { 0us }
}
