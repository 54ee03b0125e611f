// The package's promises over a whole life of a table, in terms of what a user calls. This file is
// only here for its proofs, and users can't import it. Each promise has a part in promises/.

part promises/safety, promises/tightness, promises/order, promises/splitting, promises/resizing

import ./core/model { same_reports }
import ./core/overlap
import ./core/table
import ./core/ticks { is_whole_steps }
import ./lastseen { ByteCount, FirstSeen, LastSeen, Report, earliest_moment, moved_start }

// Everything that can change a table.
pub type Step<T> =
  | report(Report)
  | report_all([Report])
  | merge(T)
  | merge_any_size(T)
  | resize(ByteCount)
  | shift(Shift)
  | save_and_load

// A FirstSeen has no start, so for it, only the offset matters.
pub data Shift { offset: Duration, moves_start: Bool }
