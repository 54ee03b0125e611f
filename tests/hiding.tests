// Checks what README.md says about keys that hide each other by sharing cells.

import lastseen { FirstSeen, LastSeen, earliest_moment }
import ./helpers { Tables, day, new_year_2026 }

type Kind = first_seen | last_seen

// What all the keys have in common, before and after the part that differs.
data Shape { prefix: Str = "", suffix: Str = "" }

const long_path = "/mnt/storage/customers/europe/projects/archive/scanned documents/invoices/"

// Returns which of some quiet keys are hidden by half as many busy ones. For a LastSeen the busy
// keys are those that were seen a year later, and for a FirstSeen, a year earlier.
fn hidden_keys(kind: Kind, shape: Shape, count: Size, bytes_per_key: Size, seed: u64) -> List<Int> {
  quiet = List.filled_by(count, id => "{shape.prefix}idle {id}{shape.suffix}")
  busy = List.filled_by(count / 2, id => "{shape.prefix}active {id}{shape.suffix}")
  ids = List.filled_by(count, id => id)

  match kind {
    :first_seen => {
      var seen = FirstSeen.new(busy.size * bytes_per_key, seed)
      for key in quiet { seen.report(key, new_year_2026) }
      for key in busy { seen.report(key, new_year_2026 - 365 * day) }
      ids.filter(
        id => seen.earliest(quiet[id]) is some(first) and first < new_year_2026 - 180 * day
      )
    }
    :last_seen => {
      var seen = LastSeen.new(busy.size * bytes_per_key, earliest_moment, seed)
      for key in quiet { seen.report(key, new_year_2026) }
      for key in busy { seen.report(key, new_year_2026 + 365 * day) }
      ids.filter(id => not seen.is_idle_since(quiet[id], new_year_2026 + 180 * day))
    }
  }
}

test "both tables hide keys at the README's rates, however much the keys have in common" {
  (bytes_per_key, low, high) = each((4, 1800, 2200), (8, 350, 500), (16, 40, 100))
  shape = each(Shape {}, Shape { prefix: long_path }, Shape { suffix: long_path })
  expect low <= hidden_keys(each(Kind.all), shape, 10_000, bytes_per_key, 0).size <= high
}

test "changing any one bit of the seed hides different keys" {
  kind = each(Kind.all)
  hidden = Set.of(hidden_keys(kind, Shape {}, 1024, 4, 0))
  for bit in 0..64 {
    // A fifth of the keys are hidden, so by chance, a fifth of those are hidden again.
    others = hidden_keys(kind, Shape {}, 1024, 4, u64(1) << bit)
    expect 3 * others.count(id => hidden.has(id)) < others.size
  }
}

test "keys that differ by one bit, or only in length, are told apart" {
  key = List.filled_by(each(1, 8, 17, 33, 300), i => u8(i % 251))
  var tables = Tables.new(1 << 16)
  tables.report(key, new_year_2026)

  var others = List.filled_by(key.size, size => copy key[..size])
  others.push(key + [0])
  for at in 0..key.size {
    for bit in 0..8 {
      var flipped = copy key
      flipped[at] ^= u8(1) << bit
      others.push(flipped)
    }
  }

  for other in others {
    expect tables.first.earliest(other) is none and tables.last.latest(other) is none
  }
}
