# lastseen
This Stet package tells a cleanup job whether something has been idle for months, without storing a
date for each of a billion keys. You report keys and the times at which they were used, in any
order, to a table whose size is fixed. A `LastSeen` table then gives the latest that a key could
have been seen, and a `FirstSeen` table gives the earliest.

Keys share space, and old times are rounded, so an answer may be loose. But it only errs in the safe
direction: an idle key may be missed, and a key that's called idle really was.

## A first program
Make a Stet project, and add this package to it:

```sh
stet new cleanup tool empty
cd cleanup
stet add PATH_TO_THIS_FOLDER local/lastseen
```

Put this in src/main.stet:

```stet
import time
import local/lastseen { FirstSeen, LastSeen }

fn main() {
  day = 24h
  now = Moment.from_seconds(1_798_761_600)  // The start of 2027

  start = now - 500 * day  // Every use since then is reported below.
  var last = LastSeen.new(1_000_000, start), first = FirstSeen.new(1_000_000)  // Sizes in bytes
  for (key, days_ago) in [("logo.png", 2), ("budget.xls", 400), ("logo.png", 300)] {
    last.report(key, now - day * days_ago)
    first.report(key, now - day * days_ago)
  }

  Console.print("{last.is_idle_since("budget.xls", now - 180 * day)}")
  Console.print("{last.is_idle_since("logo.png", now - 180 * day)}")
  Console.print("{last.is_idle_since("notes.txt", now - 600 * day)}")
  if first.earliest("logo.png") is some(from) {
    Console.print(time.format(from))
  }
}
```

Then `stet run` prints:

```text
true
false
false
2026-02-24T10:40:00.000Z
```

budget.xls has been idle for 180 days, and logo.png hasn't. notes.txt was never reported, but the
table can't vouch for the time before its start. The last line is logo.png's first time, which is a
little before the true 2026-03-07. For a whole cleanup job, which merges the tables of two servers,
run `stet run demo/main.stet` in this folder.

**A table only knows what it's told.** A key that was never reported usually looks idle, and in a
busy table it usually has a first and last time too. So before you delete anything:
- Report each thing when it's created, or check its age yourself, as the demo does.
- Give each `LastSeen` its [true start](#choosing-a-start).
- [Check](#checking-before-a-merge) and merge every server's table. If you leave one out, delete
  nothing. A saved table lacks the reports that came after it.
- After a crash, [mend the gap](#mending-a-gap-in-the-record).

## What's proved, and what's only tested
The compiler proves these for every key, moment, seed and size:
- **Answers are safe.** A key's last time is never earlier than a report of it, and its first time
  is never later. A key that's called idle since a moment has no report at or after that moment.
- **No key is called idle since before the start** of its table, or of any table merged into it.
- **Both stay true** through any later reports, merges, resizes, saves and loads. If you shift a
  table to correct its clock, they hold of each report and start where the shift moved it.
- **Order changes no answer.** A table ends up the same after the same reports and merges, of
  whatever sizes, in any order.
- **A saved table loads as an equal one,** and a call that fails changes nothing.
- **No call panics,** given a size of at least 64 bytes and enough memory.

[The finer promises](#the-finer-promises) has the rest, such as how loose an answer can be.

These are only tested:
- The tables miss as few keys as this page says, whether keys are short or are long paths with a
  common start or end. Each bit of the seed changes which keys they miss.
- `hidden_share` is the exact count, and has the values that this page quotes.
- This page's programs run as shown, and its advice on clocks, gaps and growing does what it says.
- A report that's shifted past an end of time is like one that was made there.
- Damaged bytes are refused, and so is a saved table of the other kind.
- Tables that the first version saved still load and mean the same. The saved form of a start
  doesn't change, and the hashes are those of xxHash's C library.
- A table or a copy takes the memory that its size says, and a copy of 64 MB takes under ten
  seconds.
- A block's newest 80 minutes are kept in five-minute steps.

Nothing can check that the times, the start or the offset that you give are true.

## The calls
| `LastSeen` | What it does |
|-|-|
| `new(size_in_bytes, start, seed = 0)` | Makes an empty table. `start()` reads the start back exactly. |
| `latest(key)` | Returns the latest that the key could have been seen, which is never earlier than one microsecond before the start. It's none if the key certainly never was, so only in a table that starts at `earliest_moment`. |
| `is_idle_since(key, moment)` | Returns true only if the key wasn't seen at or after that moment. |
| `hidden_share(moment)` | Returns the share of never-reported keys that wouldn't be called idle since that moment, in millionths, rounded up. It reads the whole table. |
| `shift_reports(offset)` | Does what `shift` does, but leaves the start as it is. |

| `FirstSeen` | What it does |
|-|-|
| `new(size_in_bytes, seed = 0)` | Makes an empty table. It has no start. |
| `earliest(key)` | Returns the earliest that the key could have been reported, or none if it certainly never was. The key may have been in use long before anyone reported it. |
| `hidden_share(moment)` | Returns the share of never-reported keys that would be given a first time before that moment, in the same way. |

| Both | What it does |
|-|-|
| `size_in_bytes()`, `seed()` | Read back what `new` was given. The size is at least 64, which is checked at run time, and is rounded down to a multiple of 64. |
| `report(key, at)` | Records a sighting. A key is any text or bytes, such as `u64(id).le_bytes()`. No `Moment` is refused, even one from before the start, since that would lose a sighting. |
| `report_all(reports)` | Does the same for a list of `Report { key, at }`, and is faster on a large table. It takes 8 bytes for each report while it runs. |
| `merge(other)` | Adds another table's reports, and a `LastSeen` gets the later of the two starts. It fails if the sizes or seeds differ. |
| `merge_any_size(other)` | Does the same for a table of any size, as if that had first been resized to match. It fails if the seeds differ. |
| `resized(size_in_bytes)` | Returns a copy at another size, with the same seed, start and newest time. It takes no memory beyond the copy. |
| `shift(offset)` | Makes every report count as made that much later, or earlier if the offset is negative, and moves a `LastSeen`'s start too. It fails with `UnevenOffset` unless the offset is a whole number of five-minute steps. |
| `newest()` | Returns the last microsecond of the five-minute step that holds the newest report, merged ones included, or the latest `Moment` if that comes first. It's none without reports. It ignores the start, and reads the whole table. |
| `to_bytes()`, `from_bytes(data)` | Save and load a table, using memory for a whole copy of it. Loading checks the bytes at run time. |
| `a == b` | Tells whether two tables have the same size, seed and contents, and for a `LastSeen`, the same start. |

If your program says `must not panic`, Stet may refuse to release it, though none of these calls
panics. `must only panic explicitly` passes.

## How it works
A key is hashed to four one-byte cells in one 64-byte block. Each cell keeps the latest (or
earliest) time written to it, and a query takes the tightest of the four. So a key is *hidden* if
each of its cells has had a later report, or for a `FirstSeen`, an earlier one.

A cell counts back from the newest time reported to its block. The steps are five minutes at first,
and double as times get older, so a time that's six months old may be out by about two weeks. A
report from far in the future makes its block coarse for good, and those keys may not look idle
again. A resize or a merge across sizes copies it to every block that shares keys with that one,
and merging back and forth can spread it to them all.

On one core, a billion keys in an 800 MB table took 57 ns each through `report_all`, 244 ns through
`report` and 105 ns to query. A tenth were active, and 95% of the rest were found to be idle.
slow/billion_keys.sh repeats that run. At that size, the hidden share took 0.2 s, a merge 0.8 s, a
copy at twice the size 3 s, and a shift 3 to 6 s.

## Choosing a start
A `LastSeen`'s start is the moment since which its server's sightings have all been recorded. One
that's too early can lose data, and one that's too late only delays a cleanup.

| The table is for | Its start |
|-|-|
| A server that was already in use, or that replaces one whose table is lost | The moment that it began to record. |
| A brand-new server, which records from its very first sighting | `lastseen.earliest_moment`, which means that the whole history is there. Today's date would hold up the cleanup of every table that it's merged into. |
| A daily piece of a longer record | The start of the whole record. With each day's own midnight, the merged pieces would start on the last day. |

By itself, a table of either of the last two kinds would call busy keys idle, so **only ask once
they're all merged.**

A `LastSeen` that was saved before tables had starts loads with `earliest_moment`. To give it its
true start, merge in an empty table as below, and save it again. Versions from before starts refuse
a table that has a later one, so upgrade readers first.

```stet
var seen = LastSeen.from_bytes(data)
seen.merge(LastSeen.new(seen.size_in_bytes(), true_start, seen.seed()))
```

## Choosing a size
Allow about 8 bytes for each key that can hide others. For a `LastSeen`, those are the keys that
were active since the moment you ask about, and any number of older ones cost nothing. For a
`FirstSeen`, they're the keys that were seen before that moment, which is usually many more. Keys
that are close enough to the moment to be rounded past it count too.

| Bytes for each such key | Other keys that are hidden |
|-:|-:|
| 4 | 21% |
| 8 | 4% |
| 16 | 0.7% |

**Size a `FirstSeen` for its whole life.** Its oldest reports never stop counting, so growing it
never recovers what's hidden, and only slows the rise. If you have to grow one, do so early, such as
when it hides 1% at the present moment, and again only once that has risen by another point. That's
costly. With 1,000 new keys a night, a table of 1,000,000 bytes that's doubled in that way reaches
256 MB, and hides about 9% after ten years. One that has 32 MB from the start hides about 3%.

The same keys hide each other in every table of one size and seed, so asking again won't find them.
A table with another seed hides a different set, which overlaps by chance, but it too needs every
report since that moment.

Hostile keys are out of scope. Someone who chooses keys can keep one from being cleaned up, even if
the seed is secret, since keys of 64 bytes or more can be made to collide under every seed.

## Checking before a merge
A merge can't be undone, and a table from a broken clock spoils a good one for ever. A fast clock
holds up a cleanup, and a slow one makes busy keys look idle. So check each server's own table
first, against `used_since`, a recent moment since which you know that the server has been used.
Allow a little more at each end if your clocks differ.

```stet
import local/lastseen { FirstSeen, LastSeen }

const day = 24h

data BrokenClock {}

// The newest time can be up to five minutes after the newest report.
fn is_plausible(newest: Moment?, used_since: Moment, now: Moment) -> Bool {
  newest is some(at) and used_since <= at <= now + 5m
}

fn merge_last(edit seen: LastSeen, other: LastSeen, used_since: Moment, now: Moment) {
  if not is_plausible(other.newest(), used_since, now) { fail BrokenClock {} }
  if other.start() > now { fail BrokenClock {} }  // The newest time ignores the start.
  seen.merge(other)
}

fn merge_first(edit seen: FirstSeen, other: FirstSeen, used_since: Moment, now: Moment) {
  if not is_plausible(other.newest(), used_since, now) { fail BrokenClock {} }
  seen.merge(other)
}

fn main() {
  now = Moment.from_seconds(1_798_761_600)  // The start of 2027
  used_since = now - day  // These servers are used every day.
  start = now - 500 * day
  var last = LastSeen.new(1_000_000, start), first = FirstSeen.new(1_000_000)

  for (clock, error) in [("right", 0s), ("fast", day), ("slow", -365 * day)] {
    var their_last = LastSeen.new(1_000_000, start + error), their_first = FirstSeen.new(1_000_000)
    their_last.report("logo.png", now + error)
    their_first.report("logo.png", now + error)

    merge_last(edit last, their_last, used_since, now) catch BrokenClock {
      Console.print("{clock} clock: last times refused, so delete nothing")
    }

    merge_first(edit first, their_first, used_since, now) catch BrokenClock {
      Console.print("{clock} clock: first times refused")
    }
  }
}
```
```text
fast clock: last times refused, so delete nothing
fast clock: first times refused
slow clock: last times refused, so delete nothing
slow clock: first times refused
```

**The check misses a clock that was behind by less than your margin,** which is the time from
`used_since` to now, and up to five minutes more. **It also misses one that was behind for only a
while,** as after a reset to 1970, since one right report is enough to pass. Treat that as
[a gap in the record](#mending-a-gap-in-the-record).

If a table is refused, give its server a right clock, and correct the table as below. If you can't,
give it a new table that starts now, and merge that without the check, which refuses an empty table.

### Correcting a clock
If you know how far out the clock was, shift its table the other way, and then check and merge it.
For a clock that was eight hours ahead, that's `shift(-8h)`.

**Only shift a table whose clock was out by one amount all along,** before it's merged or takes any
report from the mended clock. Every report moves, so a time that was right would become wrong. A
busy key could then be called idle, and the check may not notice.

For a `LastSeen`, choose the call by where its start came from:

| The start came from | Use |
|-|-|
| The same wrong clock, as when the server made the table with `Clock.now()` | `shift` |
| A right clock or a calendar | `shift_reports` |
| `earliest_moment` | Either, since neither moves that start |

The wrong call leaves the start out by the whole offset. If you can't tell, use `shift` to go
forward and `shift_reports` to go back, so that it's never too early.

```stet
import local/lastseen { LastSeen }

const day = 24h

fn main() {
  start = Moment.from_seconds(1_796_083_200)  // 2026-12-01
  used = start + 29 * day + 12h + 1m

  for error in [-3650 * day, 26_663 * day] {  // A clock that's behind, and then one that's ahead
    var wrong_start = LastSeen.new(1_000_000, start + error)
    wrong_start.report("logo.png", used + error)
    wrong_start.shift(-error)

    var true_start = LastSeen.new(1_000_000, start)
    true_start.report("logo.png", used + error)
    true_start.shift_reports(-error)

    if true_start.latest("logo.png") is some(latest) {
      Console.print("equal: {wrong_start == true_start}, from {true_start.start()} to {latest}")
    }
  }
}
```
```text
equal: true, from 2026-12-01T00:00:00.000Z to 2026-12-30T12:04:59.999999Z
equal: true, from 2026-12-01T00:00:00.000Z to 2026-12-30T12:04:59.999999Z
```

Either call may round old times once more. That adds up, and shifting back doesn't undo it, so
**shift once, by the whole error,** and keep the saved table until you're sure. A time or start that
would pass an end of time stops there.

**If the error isn't a whole number of steps,** round the offset up for a `LastSeen` and down for a
`FirstSeen`, whichever way the clock was out. Rounding the other way makes answers unsafe.
`newest()` is then out by as much, so allow the check five minutes more at each end.

```stet
offset = -7m  // The clock was seven minutes ahead.
last.shift(offset.round_up(5m))  // By -5m, which leaves last times and the start a little late
first.shift(offset.round_down(5m))  // By -10m, which leaves first times a little early
```

## Mending a gap in the record
A server that restarts from an older save has lost the reports in between. Its table can't tell, and
may call their keys idle. So before you ask, merge or save it, **replay the lost reports, or else
move the start to when the record was whole again.**

```stet
import local/lastseen { LastSeen, Report }

const day = 24h

// `lost` has every report from the gap at its true time, or is none if you can't get them all.
// Repeats do no harm, so a replay can begin well before the gap.
fn mend(edit seen: LastSeen, lost: [Report]?, whole_since: Moment) {
  if lost is some(reports) {
    seen.report_all(reports)
  } else {
    // Merging an empty table only moves the start, and never back.
    seen.merge_any_size(LastSeen.new(64, whole_since, seen.seed()))
  }
}

fn main() {
  now = Moment.from_seconds(1_798_761_600)  // The start of 2027
  resumed = now - 9 * day
  saved = LastSeen.new(1_000_000, now - 500 * day).to_bytes()
  lost = [Report { key: "logo.png", at: resumed - day }]  // It came after the save.

  var replayed = LastSeen.from_bytes(saved), moved = LastSeen.from_bytes(saved)
  mend(edit replayed, lost, resumed)
  mend(edit moved, none, resumed)

  for key in ["logo.png", "old.txt"] {
    Console.print("replayed: {key} is idle: {replayed.is_idle_since(key, now - 180 * day)}")
    Console.print("moved: {key} is idle: {moved.is_idle_since(key, now - 180 * day)}")
  }
}
```
```text
replayed: logo.png is idle: false
moved: logo.png is idle: false
replayed: old.txt is idle: true
moved: old.txt is idle: false
```

**Moving the start costs a whole idle period of cleanup,** here and in any table that this one is
merged into. If idle means 180 days, nothing is deleted for 180 days from the new start, even if you
find the reports later. A replay holds up nothing.

| The gap | The record was whole again |
|-|-|
| A restart from an older save | When recording resumed, and not when the table was saved. |
| A lost daily piece | At the end of that day. Mend the merged table, each time that you merge the pieces. |
| A clock that was behind for a while | When the clock was put right. Don't shift the table. If the start came from that clock, move it to the true one even after a replay. |

**A `FirstSeen` can only be mended by a replay,** since it has no start. Without one, a key that was
first used in the gap may have no first time, or one that's too late, and nothing shows which keys
those are. Even a replay doesn't take back a first time that a slow clock made too early.

## Growing a table
Ask a `LastSeen` for its `hidden_share` at the moment that your cleanup asks about. An answer of
40,000 means that 4% of never-reported keys are hidden, and about as many idle keys are usually
missed. **After reports from the future, far more can be missed,** since the share doesn't count
keys whose own times were rounded past that moment. In one test, with the busy keys a year ahead,
the share was 0.6% and 96% of the idle keys were missed. No size cures that.

Grow the table once the share is over about 10%. To get it back to about 4%:

| Hidden share | Multiply `size_in_bytes()` by |
|-:|-:|
| up to 21% | 2 |
| up to 62% | 4 |
| up to 95% | 8 |
| more | 16, or as much as gives 8 bytes to each active key |

**Growing doesn't lower the share at once.** Old reports hide as much as they did, and only later
ones use the whole new size. So the nightly job below waits for the old reports to age before it
looks again, or it would never stop growing. It multiplies by 8 at most, even where the table above
says 16. It halves its multiple until that fits your limit, and if twice the size doesn't fit, it
logs that every night.

```stet
import local/lastseen { LastSeen }

const day = 24h

// Save `wait_until` along with the table, or each restart would grow it again.
type Server { seen: LastSeen, wait_until: Moment }

// `largest_size` is what you can spare. No size cures a broken clock's reports.
fn Server.grow_if_needed(edit self, now: Moment, largest_size: Int) {
  cutoff = now - 180 * day
  if now < @wait_until or cutoff < @seen.start() { return }  // The share says nothing of the size.

  share = @seen.hidden_share(cutoff)
  if share <= 100_000 { return }

  size = @seen.size_in_bytes()
  var multiple = if share > 620_000 { 8 } else if share > 210_000 { 4 } else { 2 }
  while multiple >= 2 and size * multiple > largest_size { multiple /= 2 }
  if multiple < 2 {
    Log.line("the table hides {share / 10_000}%, and can't grow within {largest_size} bytes")
    return
  }

  @seen = @seen.resized(size * multiple)

  // Rounding moves a report by up to a seventh of its age, so 180 days can take just over 210.
  @wait_until = now + 211 * day
}

fn main() {
  start = Moment.from_seconds(1_767_225_600)  // The start of 2026
  var server = Server { seen: LastSeen.new(8192, start), wait_until: start }
  for night in 1..=800 {
    now = start + day * night
    active_keys = if night <= 250 { 1000 } else { 4000 }
    for id in 0..active_keys { server.seen.report("file {id}", now) }
    server.grow_if_needed(now, largest_size: 1_000_000_000)

    if night % 200 == 0 {
      percent = server.seen.hidden_share(now - 180 * day) / 10_000
      Console.print("night {night}: {server.seen.size_in_bytes()} bytes, {percent}% hidden")
    }
  }
}
```
```text
night 200: 8192 bytes, 3% hidden
night 400: 32768 bytes, 59% hidden
night 600: 32768 bytes, 3% hidden
night 800: 32768 bytes, 3% hidden
```

If you merge servers' tables, ask the merged one, and grow them all, since reports that come through
a small table hide as much in a large one.

**Choose sizes that divide each other,** such as powers of two, both to grow and for
`merge_any_size`. Multiply `size_in_bytes()`, and not the number that you gave `new`. At any other
larger size, many new blocks take on the reports of two old ones, so growing by just one block can
take the share from 4% to 21%.

**If neither size divides the other, merge one way only.** Repeating that loses nothing more, but
merging both ways loses more with every round, even with no new reports, and even through a third
table. A table of 1,000,000 bytes that hides 0.4% is merged into one of 1,500,000, and that is
merged back. It then hides 7%, and after ten rounds 95%. With 2,000,000 in place of 1,500,000, it
stays at 0.4%.

## The finer promises
These are proved too, for both kinds of table. A shift is either `shift` or `shift_reports`.

### For any table
- **Only a shift makes a last time earlier or a first time later.** A merge keeps the other table's
  bounds too. Only a merge or `shift` changes a start, and nothing changes a size or a seed.
- **Merges, shifts and copies follow [their descriptions](#the-calls).** That covers when a call
  fails, the start that it leaves, and a copy's seed and newest time. It also covers how
  `merge_any_size` compares with `merge`, and `shift_reports` with `shift`.
- **`shift` moves times by its offset.** The newest time moves exactly, and so does the start,
  unless it's `earliest_moment`. So does a key's time that's within 80 minutes of its block's newest
  time. One that's further behind may be rounded, in the safe direction, by up to a seventh of that
  distance. This leaves out times and blocks that reach an end of time. A key or a table that had no
  time still has none, and a shift by zero changes nothing.
- **No report, merge or resize lowers the hidden share** at any moment. When it's zero, every key is
  idle since that moment, or for a `FirstSeen`, none has a first time before it. Before a table's
  start, it's 1,000,000.
- A key's cells are chosen by XXH64 of the whole key and the whole seed, as core/model.stet says.
- A new table has no time for any key, apart from the microsecond before a `LastSeen`'s start.
- `report`, `merge`, `merge_any_size`, a shift and `hidden_share` allocate no memory.
- Resizing two tables of one size and merging them is the same as merging and then resizing.
- What `resized` returns depends on the new size, as follows.

| A copy at | Is |
|-|-|
| The same size | Equal. |
| A whole multiple | A table in which every key has the times that it had, with the same hidden share. |
| A size that divides every size that its reports have been kept at | Equal to a table that had that size all along, unless it has been shifted. |
| Any other size | What growing to a common multiple and then shrinking would give. Its answers are safe, but may be looser. |

### Until a table is shifted
These hold unless the table, or one that was merged into it, has been shifted.
- **The newest time is right,** and so is less than five minutes after the newest report.
- **Every key goes idle,** however full the table. It's idle since any moment from the start on
  that's over five minutes after the table's newest report.
- **No first time is much before the table's oldest report.** It's earlier by at most five minutes
  and a seventh of the time from that report to the newest.
- **No answer is looser** than it would be at a size that divides all the sizes that the table's
  reports have been kept at.

### Until a table is shifted or resized
These also need all of the table's reports to have been kept at one size, so a merge across sizes
counts as a resize.
- **Times don't creep.** Unless a key is hidden, its time is out by at most five minutes and a
  seventh of its age at its block's newest report. A last time may also be raised to just before the
  start.
- **Splitting reports changes no answer.** Tables of one size, seed and start that have had the same
  reports are equal, however those were repeated, batched or split between merged tables.
- **A start only affects the time before it.** For any moment from its start on, a table calls the
  same keys idle as one with the same reports that starts at `earliest_moment`.

### Where the proofs stop
The checksum of a saved table catches accidents, and not forgery. Forged bytes can load as a table
with any times in it, though later reports to that table are still safe. The proofs rely on the
claims of Stet's own libraries for hashing and saving, and they're about one version of this
package. A program that relies on one of its claims proves that claim again.

## Working on this package
The calls and their claims are in lastseen.stet, and the table behind them is in core/. proved.stet
and promises/ join the claims up over a table's life. To check a change, run `stet prove --thorough`
and then `stet test --thorough --scripts`. The scripts in slow/ take minutes, so run those by hand.
