// Checks saving and loading. first_version.tests pins the bytes themselves.

import lastseen { FirstSeen, LastSeen }
import ./helpers { day, new_year_2026 }

test "a loaded table carries on where the saved one stopped" {
  var seen = FirstSeen.new(1024, seed: 7)
  seen.report("heron", new_year_2026)

  var loaded = FirstSeen.from_bytes(seen.to_bytes())
  seen.report("otter", new_year_2026 + day)
  loaded.report("otter", new_year_2026 + day)
  expect loaded == seen
  expect LastSeen.from_bytes(seen.to_bytes()) fails :wrong_kind
}
