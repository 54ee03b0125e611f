// Checks saving and loading. first_version.tests pins the bytes themselves.

import lastseen { FirstSeen, LastSeen }
import ./helpers { day, new_year_2026 }

test "a loaded table carries on where the saved one stopped" {
  var seen = FirstSeen.new(1024, seed: 7)
  seen.report("heron", new_year_2026)

  var loaded = FirstSeen.from_bytes(seen.to_bytes())
  seen.report("otter", new_year_2026 + day)
  loaded.report("otter", new_year_2026 + day)
  expect loaded == seen
  expect LastSeen.from_bytes(seen.to_bytes()) fails :wrong_kind
}

fn refusal_of(data: [u8]) -> Text {
  _ = LastSeen.from_bytes(data) catch e { return "{e}" }
  "it loaded"
}

test "bytes that are refused say why" {
  expect refusal_of([]) == "the saved table is damaged or cut short"
  expect refusal_of([0, 0, 0, 0]) == "the bytes aren't a table that this version can read"
  expect refusal_of(FirstSeen.new(64).to_bytes())
    == "a table of first times can't stand in for one of last times, or the reverse"
}
