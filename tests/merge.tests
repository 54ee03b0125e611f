// Checks merges, at one size and across sizes, and what merging both ways loses. model.tests has
// the rules that hold for any two tables.

import lastseen { FirstSeen, LastSeen, Mismatch, earliest_moment }
import ./helpers { Tables, east_tables, new_year_2024, new_year_2026, utc }

test "a merge keeps what either table saw" {
  var east = LastSeen.new(64, earliest_moment), west = LastSeen.new(64, earliest_moment)
  east.report("heron", new_year_2026)
  west.report("heron", new_year_2026 + 10m)
  west.report("otter", new_year_2026 - 10m)
  east.merge(west)
  expect east.latest("heron") == new_year_2026 + 15m - 1us
    and east.latest("otter") == new_year_2026 - 5m - 1us
}

test "tables that are laid out differently aren't merged" {
  var seen = FirstSeen.new(128), larger = FirstSeen.new(192), reseeded = FirstSeen.new(128, seed: 1)
  larger.report("heron", new_year_2026)
  reseeded.report("heron", new_year_2026)
  expect seen.merge(larger) fails :different_sizes
  expect seen.merge(reseeded) fails :different_seeds
  expect seen == FirstSeen.new(128)
}

test "a table of another size and seed is refused by each merge for its own reason" {
  var tables = Tables.new(128, new_year_2024), other = Tables.new(192, new_year_2024, seed: 1)
  other.report("logo.png", utc("2026-12-30T12:01:00"))

  expect tables.first.merge(other.first) fails :different_sizes
  expect tables.last.merge(other.last) fails :different_sizes
  expect tables.first.merge_any_size(other.first) fails :different_seeds
  expect tables.last.merge_any_size(other.last) fails :different_seeds
  expect tables == Tables.new(128, new_year_2024)
}

test "a refused merge says why" {
  expect "{Mismatch.different_sizes}" == "tables of different sizes can't be merged"
  expect "{Mismatch.different_seeds}" == "tables with different seeds can't be merged"
}

fn west_with(seed: u64) -> Tables {
  var west = Tables.new(300_000, utc("2026-06-01T00:00:00"), seed)
  west.report("old.txt", utc("2026-12-31T08:00:00"))
  west
}

test "only a merge across sizes takes a table of another size" {
  var east = east_tables(1_000_000), expected = east_tables(1_000_000)
  west = west_with(seed: 0)
  expect east.first.merge(west.first) fails :different_sizes
  expect east.last.merge(west.last) fails :different_sizes

  east.merge_any_size(west)
  expect east.last.size_in_bytes() == 1_000_000 and east.last.start() == utc("2026-06-01T00:00:00")
  expect east.last.latest("old.txt") == utc("2026-12-31T08:04:59.999999")
  expect east.last.newest() == utc("2026-12-31T08:04:59.999999")

  expected.merge(west.resized(1_000_000))
  expect east == expected
}

test "a merge across sizes refuses another seed, and changes nothing" {
  size = each(1_000_000, 300_000)
  var east = east_tables(size)
  west = west_with(seed: 1)
  expect east.first.merge_any_size(west.first) fails :different_seeds
  expect east.last.merge_any_size(west.last) fails :different_seeds
  expect east == east_tables(size)
}

// Returns a table of 1,000,000 bytes that has 50,000 active keys.
fn busy_table() -> LastSeen {
  var seen = LastSeen.new(1_000_000, new_year_2024)
  for id in 0..50_000 { seen.report("k{id}", utc("2027-01-01T00:00:00")) }
  seen
}

fn july_share(seen: LastSeen) -> Int { seen.hidden_share(utc("2026-07-05T00:00:00")) }

fn swap_tables(edit ours: LastSeen, edit theirs: LastSeen, rounds: Size) {
  for _ in 0..rounds {
    theirs.merge_any_size(ours)
    ours.merge_any_size(theirs)
  }
}

test "merging one way between sizes that don't divide each other only loses the first time" {
  ours = busy_table()
  var theirs = LastSeen.new(1_500_000, new_year_2024)
  theirs.merge_any_size(ours)
  expect july_share(ours) == 3820 and july_share(theirs) == 17_043

  once = copy theirs
  for _ in 0..9 { theirs.merge_any_size(ours) }
  expect theirs == once
}

test "merging both ways between such sizes loses more with every round" {
  var ours = busy_table(), theirs = LastSeen.new(1_500_000, new_year_2024)
  swap_tables(edit ours, edit theirs, rounds: 1)
  expect july_share(ours) == 66_127

  for _ in 1..10 {
    was = july_share(ours)
    swap_tables(edit ours, edit theirs, rounds: 1)
    expect july_share(ours) > was
  }

  expect july_share(ours) / 10_000 == 95
}

test "merging both ways through a third table loses more too, though both sizes divide its own" {
  var ours = busy_table(), theirs = LastSeen.new(1_200_000, new_year_2024)
  var all = LastSeen.new(6_000_000, new_year_2024)
  for _ in 0..3 {
    was = july_share(ours)
    all.merge_any_size(ours)
    swap_tables(edit all, edit theirs, rounds: 1)
    ours.merge_any_size(all)
    expect july_share(ours) > was
  }
}

test "merging both ways between sizes that divide each other leaves the smaller table as it was" {
  var ours = busy_table(), theirs = LastSeen.new(2_000_000, new_year_2024)
  swap_tables(edit ours, edit theirs, rounds: 10)
  expect july_share(ours) == 3820 and july_share(theirs) == 3820 and ours == busy_table()
}

test "a resize or a merge across sizes spreads one report to more blocks" {
  at = utc("2026-12-30T12:01:00")
  var ours = LastSeen.new(640, new_year_2024), theirs = LastSeen.new(704, new_year_2024)
  ours.report("logo.png", at)

  // A place in a tenth of the blocks is 2 millionths, and one in every block is 20.
  expect ours.hidden_share(at) == 2 and ours.resized(6400).hidden_share(at) == 2
  expect ours.resized(704).hidden_share(at) == 4

  swap_tables(edit ours, edit theirs, rounds: 10)
  expect ours.hidden_share(at) == 20
}
