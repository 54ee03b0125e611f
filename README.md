# lastseen
Fixed-size tables that bound when any key first and last appeared, without storing the keys. A
cleanup job can use one to be sure that something has been idle for months. An answer may be loose,
but only in the safe direction: a key that's declared idle really was.

## A first program
Make a Stet project, and add this package to it:

```sh
stet new cleanup tool empty
cd cleanup
stet add PATH_TO_THIS_FOLDER local/lastseen
```

Put this in src/main.stet:

```stet
import time
import local/lastseen { FirstSeen, LastSeen }

fn main() {
  day = 24h
  now = Moment.from_seconds(1_798_761_600)  // The start of 2027

  start = now - 500 * day  // Every use since then is reported below.
  var last = LastSeen.new(1_000_000, start), first = FirstSeen.new(1_000_000)  // Sizes in bytes
  for (key, days_ago) in [("logo.png", 2), ("budget.xls", 400), ("logo.png", 300)] {
    last.report(key, now - day * days_ago)
    first.report(key, now - day * days_ago)
  }

  Console.print("{last.is_idle_since("budget.xls", now - 180 * day)}")  // true
  Console.print("{last.is_idle_since("logo.png", now - 180 * day)}")  // false
  Console.print("{last.is_idle_since("notes.txt", now - 600 * day)}")  // false: before the start
  if first.earliest("logo.png") is some(from) {
    Console.print(time.format(from))  // 2026-02-24T…, a little before the true 2026-03-07
  }
}
```

Then `stet run` prints:

```text
true
false
false
2026-02-24T10:40:00.000Z
```

demo/main.stet is a cleanup job that merges the tables of two servers, which differ in size.

| `LastSeen` | What it does |
|-|-|
| `new(size_in_bytes, start, seed = 0)` | Makes an empty table. The start is the moment since which its server's sightings have all been recorded. `start()` reads it back exactly. |
| `latest(key)` | Returns the latest that the key could have been seen, and never earlier than one microsecond before the start. It's none if the key certainly never was, so only in a table that starts at `earliest_moment`. |
| `is_idle_since(key, moment)` | Returns true only if the key wasn't seen at or after that moment. It's false for any moment before the start. |
| `hidden_share(moment)` | Returns the share of never-reported keys that wouldn't be called idle since that moment. It's all of them for a moment before the start. |
| `shift_reports(offset)` | Does what `shift` does, but leaves the start exactly as it is. See [Correcting a clock](#correcting-a-clock). |

| `FirstSeen` | What it does |
|-|-|
| `new(size_in_bytes, seed = 0)` | Makes an empty table. It has no start. |
| `earliest(key)` | Returns the earliest that the key could have been reported, or none if it certainly never was. A first time only speaks of what was reported, so the key may have been in use long before it. |
| `hidden_share(moment)` | Returns the share of never-reported keys that would be given a first time before that moment. |

| Both | What it does |
|-|-|
| `size_in_bytes()`, `seed()` | Read back what `new` was given. The size is at least 64, and is rounded down to a multiple of 64. |
| `report(key, at)` | Records a sighting. A key is any text or bytes, such as `u64(id).le_bytes()`. Any `Moment` is accepted, in any order, even from before the start. No report changes the start. |
| `report_all(reports)` | Does the same for a list of `Report { key, at }`, about four times as fast on a large table. It takes 8 bytes for each report while it runs. |
| `merge(other)` | Adds another table's reports, and a `LastSeen` gets the later of the two starts. It fails, and changes nothing, if the sizes or seeds differ. |
| `merge_any_size(other)` | Does the same for a table of any size, as if that had first been resized to match, but takes no memory. It fails, and changes nothing, if the seeds differ. |
| `resized(size_in_bytes)` | Returns a copy at any size that `new` takes, with the same seed, start and newest time. It takes no memory beyond the copy. See [Growing a table](#growing-a-table). |
| `shift(offset)` | Makes every report count as made that much later, or earlier if the offset is negative, and moves a `LastSeen`'s start too. It works in place, and takes no memory. It fails with `UnevenOffset`, and changes nothing, unless the offset is a whole number of five-minute steps. See [Correcting a clock](#correcting-a-clock). |
| `newest()` | Returns the last microsecond of the five-minute step that holds the newest report, merged ones included, or the latest `Moment` if that comes first. It's none without reports. It ignores the start, and reads the whole table. |
| `to_bytes()`, `from_bytes(data)` | Saves and loads a table, using memory for a whole copy of it. Loading refuses damaged bytes, and the other kind of table. |
| `a == b` | Tells whether two tables have the same size, seed and contents, and for a `LastSeen`, the same start. |

**A table only knows what it's told.** A key that was never reported usually looks idle, and once a
table has seen many keys, it usually has a first and last time too. So having a time doesn't show
that a key was reported. Before you delete anything:
- Report each thing when it's created, or check its age yourself, as the demo does.
- Merge every server's table, and remember that a saved one lacks the reports that came after it.
- After a crash, [mend the gap](#mending-a-gap-in-the-record).
- Give each `LastSeen` its true start.

## Choosing a start
A start that's too early can lose data, and one that's too late only delays a cleanup. A merge can
move a start later, and only `shift` moves it back.

| The table is for | Its start |
|-|-|
| A server that was already in use, or that replaces one whose table is lost | The moment that it began to record. |
| A brand-new server, which records from its very first sighting | `lastseen.earliest_moment`, which means that the whole history is there. It has missed nothing, and today's date would hold up the cleanup of every table that it's merged into. |
| A daily piece of a longer record | The start of the whole record. With each day's own midnight, the merged pieces would start on the last day. |

A brand-new server's table knows nothing of the other servers, and a daily piece knows nothing of
the other days. By itself, either would call busy keys idle, so **only ask once they're all merged.**

A `LastSeen` that was saved before tables had starts loads with `earliest_moment`. To give it its
true start, merge in an empty table, and then save it again:

```stet
var seen = LastSeen.from_bytes(data)
seen.merge(LastSeen.new(seen.size_in_bytes(), true_start, seen.seed()))
```

Versions from before starts refuse a saved table that has a later one, so upgrade readers first.

## Checking before a merge
A merge can't be undone, and a table from a broken clock spoils a good one for ever. A fast clock
holds up a cleanup, and a slow one makes busy keys look idle. So check each server's own table
first, against `used_since`, a recent moment since which you know that the server has been used:

```stet
import local/lastseen { FirstSeen, LastSeen }

const day = 24h

data BrokenClock {}

// The newest time can be up to five minutes after the newest report.
fn is_plausible(newest: Moment?, used_since: Moment, now: Moment) -> Bool {
  newest is some(at) and used_since <= at <= now + 5m
}

fn merge_last(edit seen: LastSeen, other: LastSeen, used_since: Moment, now: Moment) {
  if not is_plausible(other.newest(), used_since, now) { fail BrokenClock {} }
  if other.start() > now { fail BrokenClock {} }  // The newest time ignores the start.
  seen.merge(other)
}

fn merge_first(edit seen: FirstSeen, other: FirstSeen, used_since: Moment, now: Moment) {
  if not is_plausible(other.newest(), used_since, now) { fail BrokenClock {} }
  seen.merge(other)
}

fn main() {
  now = Moment.from_seconds(1_798_761_600)  // The start of 2027
  used_since = now - day  // These servers are used every day.
  start = now - 500 * day
  var last = LastSeen.new(1_000_000, start), first = FirstSeen.new(1_000_000)

  for (clock, error) in [("right", 0s), ("fast", day), ("slow", -365 * day)] {
    var their_last = LastSeen.new(1_000_000, start + error), their_first = FirstSeen.new(1_000_000)
    their_last.report("logo.png", now + error)
    their_first.report("logo.png", now + error)

    merge_last(edit last, their_last, used_since, now) catch BrokenClock {
      Console.print("{clock} clock: last times refused, so delete nothing")
    }

    merge_first(edit first, their_first, used_since, now) catch BrokenClock {
      Console.print("{clock} clock: first times refused")
    }
  }
}
```
```text
fast clock: last times refused, so delete nothing
fast clock: first times refused
slow clock: last times refused, so delete nothing
slow clock: first times refused
```

Allow a little more at each end if your clocks differ.

**The check misses a clock that was behind by less than your margin,** which is the time from
`used_since` to now, and up to five minutes more. **It also misses one that was behind for only a
while,** such as a clock that was reset to 1970 and then mended, since one right report is enough to
pass. Treat that as [a gap in the record](#mending-a-gap-in-the-record).

**If you leave a table out, delete nothing,** because the merged one lacks that server's sightings.
To carry on, give that server a right clock, and correct its table as below. If you can't, give it a
new table that starts now, and merge that one without the check, which refuses any empty table.

### Correcting a clock
If you know how far out the clock was, shift its table the other way, and then check and merge it.
For a clock that was eight hours ahead, that's `shift(-8h)`.

**Every report in the table moves, so this is only for a table whose clock was out by one amount all
along, before it's merged with others.** A time that was right would become wrong, and a busy key
could then be called idle. So shift the table before it takes any report from the mended clock, too.

For a `LastSeen`, choose the call by where its start came from:

| The start came from | Use | The start then |
|-|-|-|
| The same wrong clock, as when the server made the table with `Clock.now()` | `shift` | Moves with the reports. |
| A right clock or a calendar | `shift_reports` | Stays exactly as it is. |
| `earliest_moment` | Either | Stays, and still means the whole history. |

The wrong call leaves the start out by the whole offset. Too early can lose data, and too late only
delays a cleanup, so if you can't tell, use `shift` to go forward and `shift_reports` to go back.

```stet
import local/lastseen { LastSeen }

const day = 24h

fn main() {
  start = Moment.from_seconds(1_796_083_200)  // 2026-12-01
  used = start + 29 * day + 12h + 1m

  for error in [-3650 * day, 26_663 * day] {  // A clock that's behind, and then one that's ahead
    var wrong_start = LastSeen.new(1_000_000, start + error)
    wrong_start.report("logo.png", used + error)
    wrong_start.shift(-error)

    var true_start = LastSeen.new(1_000_000, start)
    true_start.report("logo.png", used + error)
    true_start.shift_reports(-error)

    if true_start.latest("logo.png") is some(latest) {
      Console.print("equal: {wrong_start == true_start}, from {true_start.start()} to {latest}")
    }
  }
}
```
```text
equal: true, from 2026-12-01T00:00:00.000Z to 2026-12-30T12:04:59.999999Z
equal: true, from 2026-12-01T00:00:00.000Z to 2026-12-30T12:04:59.999999Z
```

The rest of this section holds for both calls. A time or start that would pass an end of time stops
there.

A time in the newest 80 minutes of its block moves by exactly the offset. An older one may be
rounded once more, in the safe direction, by up to a seventh of its age. That adds up, and shifting
back doesn't undo it, so **shift once, by the whole error,** and keep the saved table until
you're sure.

**If the error isn't a whole number of steps,** round the offset up for a `LastSeen` and down for a
`FirstSeen`, whichever way the clock was out. Rounding the other way makes answers unsafe.

```stet
offset = -7m  // The clock was seven minutes ahead.
last.shift(offset.round_up(5m))  // By -5m, which leaves last times and the start a little late
first.shift(offset.round_down(5m))  // By -10m, which leaves first times a little early
```

`newest()` is then out by as much, so allow the check five minutes more at each end.

## Mending a gap in the record
A server that restarts from an older save has lost the reports in between. Its table can't tell, and
may call their keys idle. So before you ask, merge or save it, **replay the lost reports, or else
move the start to when the record was whole again.**

```stet
import local/lastseen { LastSeen, Report }

const day = 24h

// `lost` has every report from the gap at its true time, or is none if you can't get them all.
// Repeats do no harm, so a replay can begin well before the gap.
fn mend(edit seen: LastSeen, lost: [Report]?, whole_since: Moment) {
  if lost is some(reports) {
    seen.report_all(reports)
  } else {
    // Merging an empty table only moves the start, and never back.
    seen.merge_any_size(LastSeen.new(64, whole_since, seen.seed()))
  }
}

fn main() {
  now = Moment.from_seconds(1_798_761_600)  // The start of 2027
  resumed = now - 9 * day
  saved = LastSeen.new(1_000_000, now - 500 * day).to_bytes()
  lost = [Report { key: "logo.png", at: resumed - day }]  // It came after the save.

  var replayed = LastSeen.from_bytes(saved), moved = LastSeen.from_bytes(saved)
  mend(edit replayed, lost, resumed)
  mend(edit moved, none, resumed)

  for key in ["logo.png", "old.txt"] {
    Console.print("replayed: {key} is idle: {replayed.is_idle_since(key, now - 180 * day)}")
    Console.print("moved: {key} is idle: {moved.is_idle_since(key, now - 180 * day)}")
  }
}
```
```text
replayed: logo.png is idle: false
moved: logo.png is idle: false
replayed: old.txt is idle: true
moved: old.txt is idle: false
```

**Moving the start costs a whole idle period of cleanup.** No key is idle since before the new
start, here or in any table that this one is merged into. So if idle means 180 days, nothing is
deleted for 180 days from then, even if you find the reports later. A replay holds up nothing.

The same rule serves for other gaps:

| The gap | The record was whole again |
|-|-|
| A restart from an older save | When recording resumed, and not when the table was saved. |
| A lost daily piece | At the end of that day. Mend the merged table, each time that you merge the pieces. |
| A clock that was behind for a while | When the clock was put right. Don't shift the table, since its other times are right. If the start came from that clock, move it to the true one even after a replay. |

**A `FirstSeen` can only be mended by a replay,** since it has no start. Without one, a key that was
first used in the gap may have no first time, or one that's too late, and nothing shows which keys
those are. And even a replay doesn't take back a first time that a slow clock made too early. That
stays for good, in any table that it's merged into as well.

## Choosing a size
Keys share cells, so an active key can hide an idle one. For a `LastSeen`, only the keys that were
active since the moment you ask about count, and any number of older ones cost nothing. For a
`FirstSeen`, it's the keys that were seen before that moment, which is usually many more. Keys
that are close enough to the moment to be rounded past it count too.

| Bytes for each such key | Other keys that are hidden |
|-:|-:|
| 4 | 21% |
| 8 | 4% |
| 16 | 0.7% |

The same keys hide each other in every table of one size and seed, so asking again won't find them.
A table with another seed hides a different set, which overlaps by chance, but it too needs every
report since that moment.

Someone who chooses keys can hide one on purpose, and so keep it from being cleaned up. A secret
seed doesn't prevent that, since keys of 64 bytes or more can be made to collide under every seed.
Hostile keys are out of scope, and so are forged bytes.

## Growing a table
`hidden_share` tells you when. Ask it about the moment that your cleanup asks about. The answer is
in millionths, rounded up, so 40,000 means that 4% of idle keys are missed. It's an exact count of
the places that a key can have, and it reads the whole table, faster than a merge does.

Grow a `LastSeen` once that's over about 10%. To get it back to about 4%:

| Hidden share | Multiply `size_in_bytes()` by |
|-:|-:|
| up to 21% | 2 |
| up to 62% | 4 |
| up to 95% | 8 |
| more | 16, or as much as gives 8 bytes to each active key |

**Growing doesn't lower the share at once.** A copy can't tell which keys its cells came from, so
old reports hide as much as they did. Only later ones use the whole new size. A nightly job that
grows whenever the share is high would therefore never stop. This one waits for the old reports to
age, before it looks again. It halves its multiple until that fits your limit. If even twice the
size doesn't fit, it logs that the table can't grow, every night that it needs to:

```stet
import local/lastseen { LastSeen }

const day = 24h

// Save `wait_until` along with the table, or each restart would grow it again.
type Server { seen: LastSeen, wait_until: Moment }

// `largest_size` is what you can spare. No size cures a broken clock's reports.
fn Server.grow_if_needed(edit self, now: Moment, largest_size: Int) {
  cutoff = now - 180 * day
  if now < @wait_until or cutoff < @seen.start() { return }  // The share says nothing of the size.

  share = @seen.hidden_share(cutoff)
  if share <= 100_000 { return }

  size = @seen.size_in_bytes()
  var multiple = if share > 620_000 { 8 } else if share > 210_000 { 4 } else { 2 }
  while multiple >= 2 and size * multiple > largest_size { multiple /= 2 }
  if multiple < 2 {
    Log.line("the table hides {share / 10_000}%, and can't grow within {largest_size} bytes")
    return
  }

  @seen = @seen.resized(size * multiple)

  // Rounding moves a report by up to a seventh of its age, so 180 days can take just over 210.
  @wait_until = now + 211 * day
}

fn main() {
  start = Moment.from_seconds(1_767_225_600)  // The start of 2026
  var server = Server { seen: LastSeen.new(8192, start), wait_until: start }
  for night in 1..=800 {
    now = start + day * night
    active_keys = if night <= 250 { 1000 } else { 4000 }
    for id in 0..active_keys { server.seen.report("file {id}", now) }
    server.grow_if_needed(now, largest_size: 1_000_000_000)

    if night % 200 == 0 {
      percent = server.seen.hidden_share(now - 180 * day) / 10_000
      Console.print("night {night}: {server.seen.size_in_bytes()} bytes, {percent}% hidden")
    }
  }
}
```
```text
night 200: 8192 bytes, 3% hidden
night 400: 32768 bytes, 59% hidden
night 600: 32768 bytes, 3% hidden
night 800: 32768 bytes, 3% hidden
```

If you merge servers' tables, ask the merged one, and grow them all. Reports that come through a
small table hide as much in a large one, so growing just the merged table doesn't help with those.

**Whole multiples of the rounded size are best,** so multiply `size_in_bytes()`, and not the number
that you gave `new`. At any other larger size, many new blocks take on the reports of two old ones.
Growing by just one block can take the share from 4% to 21%. The same goes for `merge_any_size`, so
give your servers sizes that divide each other, such as powers of two.

**Unless one `size_in_bytes()` divides the other, merge one way only.** Merging the same reports one
way again loses nothing more. But if two such tables are merged into each other, the loss grows with
every round, even with no new reports. A table of 1,000,000 bytes that hides 0.4% is merged into one
of 1,500,000, and that is merged back. It then hides 7%, and after ten rounds 95%. With 2,000,000 in
place of 1,500,000, it stays at 0.4%. Reports that come back through a third table count as merged
both ways.

| A copy at | Is |
|-|-|
| The same size | Equal. |
| A whole multiple | A table in which every key has the times that it had, with the same hidden share. |
| A size that divides every size that its reports have been kept at | Equal to a table that had that size all along, unless it has been shifted. |
| Any other size | What growing to a common multiple and then shrinking would give. Its answers are safe, but may be looser. |

**A `FirstSeen` never recovers what's already hidden,** because its oldest reports are the ones that
hide, and they never stop counting. Growing only slows the rise, so it has to grow early. Ask for
its share at the present moment, and grow it while that's well under what you can accept, such as
at 1%. The share won't ever fall, so note it, and only grow again once it has risen, say by another
point.

## How it works
A key is hashed to four one-byte cells in one 64-byte block. Each cell keeps the latest (or earliest)
time written to it, and a query takes the tightest of the four.

A cell counts back from its block's reference point, which is the latest time reported to that
block. Each block has its own, which advances by itself. The newest 80 minutes are kept in
five-minute steps, which is the finest there is, and the steps double as times get older. Rounding
adds at most five minutes and a seventh of a time's age, or about two weeks at six months.

**No time is refused,** since a refused report is a lost sighting. A report from far in the future
makes the keys in its block coarse for good, so they may not look idle again. A report is written to
one block, but a resize or a merge across sizes copies it to every block that shares keys with that
one, and merging back and forth can spread it to them all. A server with a broken clock soon reaches
them all too, and a merge passes the damage on, unless you check first.

On one core, a billion keys in an 800 MB table took 57 ns each through `report_all`, 244 ns through
`report` and 105 ns to query. A tenth were active, and 95% of the rest were found to be idle.
slow/billion_keys.sh repeats that run. At that size, the hidden share took 0.2 s, a merge 0.8 s and
a copy at twice the size 3 s. A shift took 3 to 6 s.

## What's proved
These hold for both kinds of table, and every key, moment, seed and size. A shift is either `shift`
or `shift_reports`.

### For any table
- **Answers are safe.** The last time given is never earlier than a reported time, and the first
  time is never later. A key that's declared idle since a moment has no report at or after it.
- **No key is idle since before the start** of its table, or of any table that was merged into it.
- **Both stay true** through any later reports, coarsening, merges, resizes, shifts, saves and loads.
  After a shift, they speak of each report and start where the shift moved it.
- **Only a shift makes a last time earlier or a first time later.** A merge keeps the other table's
  bounds too, and gives the later start. Only a merge or `shift` changes a start.
- **A call that fails changes nothing.** `merge` succeeds exactly when the sizes and seeds match,
  `merge_any_size` when the seeds do, and a shift when the offset is a whole number of steps.
- **`shift` moves times by its offset.** The newest time moves exactly, and so does the start,
  unless it's `earliest_moment`. So does a key's time that's within 80 minutes of its block's newest
  time. One that's further behind may be rounded, in the safe direction, by up to a seventh of that
  distance. This leaves out times and blocks that reach an end of time. A key or a table that had no
  time still has none, and a shift by zero changes nothing.
- **`shift_reports` never changes the start,** and otherwise leaves the same table that `shift`
  would. So no key is then idle since before that start, or since its own report's corrected time.
- **Order changes no answer.** A table ends up the same after the same reports and merges, of
  whatever sizes, in any order.
- **A copy is what [Growing a table](#growing-a-table) says,** in each of the four cases, and has the
  same seed, start and newest time. Resizing two tables of one size and merging them is the same as
  merging and then resizing. `merge_any_size` is the same as resizing the other table and merging it.
- **No report, merge or resize lowers the hidden share** at any moment. When it's zero, every key is
  idle since that moment, or for a `FirstSeen`, none has a first time before it. Before a table's
  start, it's 1,000,000. That it's otherwise the right number is only tested.
- A key's cells are chosen by XXH64 of the whole key and the whole seed, as core/model.stet says.
- A new table has no time for any key, except that a `LastSeen` gives the microsecond before its
  start, if there is one. Its size and seed never change.
- `report`, `merge`, `merge_any_size`, a shift and `hidden_share` allocate no memory.
- A saved table loads as an equal one.
- No call panics, given a size of at least 64 and enough memory.

### Until a table is shifted
These are proved unless the table, or one that was merged into it, has been shifted.
- **The newest time is right.** It's never earlier than a report, is less than five minutes after the
  newest one, and ends a five-minute step or time itself. It's none exactly when there are no reports.
- **Every key goes idle,** however full the table. It's idle since any moment from the start on
  that's over five minutes after the table's newest report.
- **No first time is much before the table's oldest report:** at most five minutes and a seventh of
  the time from that report to the newest. After a shift, it can be more.

### Until a table is shifted or resized
These also need all of the table's reports to have been kept at one size, so a merge across sizes
counts as a resize.
- **Times don't creep.** A key's time is out by at most five minutes and a seventh of its age at its
  block's newest report, unless the key is hidden. It's hidden if each of its four cells has had a
  later report, or for a `FirstSeen`, an earlier one. A last time may also be raised to just before
  the start.
- **Splitting reports changes no answer.** Tables of one size, seed and start that have had the same
  reports are equal, however those were repeated, batched or split between merged tables.
- **A start only affects the time before it.** For any moment from its start on, a table calls the
  same keys idle as one with the same reports that starts at `earliest_moment`.

**After a shift or a resize, answers can be looser than this, and the loss adds up.** Each shift may
round old times again. Each resize or merge between sizes that don't divide each other may hide more
keys. With no shifts, an answer is still proved to be no looser than it would be at a size that
divides all the sizes that its reports have been kept at.

### Where the proofs stop
Nothing can check that the times, the start or the offset you give are true. Forged bytes can load
as a table with any times in it, though later reports to that table are still safe. The proofs rely
on the claims of Stet's own libraries for hashing and saving, and they're about one version of this
package.

The claims are in lastseen.stet, and proved.stet and promises/ join them up over a table's life.

## What's only tested
- How many keys are hidden, in both tables, with short keys and with long paths that have a common
  start or end. Also that each bit of the seed changes which ones.
- That the hidden share is the exact count for the moment that you give, and that a grown `LastSeen`
  recovers. Also the shares that this page quotes, and what merging both ways loses.
- That this page's samples for checking a table, correcting a clock, mending a gap and growing a
  table run as shown, and do what it says.
- That a report that's shifted past an end of time is like one made there, and that rounding an
  offset as this page says is safe.
- That a copy takes the memory of a new table, and that one of 64 MB is made within ten seconds.
- That tables of both kinds that the first version saved still load and mean the same, with the
  earliest start and the right newest time. Also that the saved form of a start doesn't change, and
  that the hashes are those of xxHash's C library.
- That damaged bytes, and the other kind of table, are refused. The checksum catches accidents, and
  not forgery.
- That a table takes as much memory as `size_in_bytes()` says, and that the newest 80 minutes are
  kept in five-minute steps.

The size given to `new`, and the contents of a table that's loaded, are checked at run time.
