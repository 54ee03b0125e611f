# Reviews
The owner has since decided gaps 1 and 3 to 8 below, and README.md and NOTES.md say how. Gaps 2 and
9 to 11 are still open.

## 2027-01-09, after `shift` was added
**No bug found.** From a separate project that imports the package, I tried:
- 30,000 random lives of both tables, which mixed reports, batches, resizes, merges across sizes,
  shifts, saves and loads. Times were near today, 1970 and both ends of time, and often on a step's
  edge. In 7.6 million comparisons with a plain list, no answer was unsafe. The start and the newest
  time were always right, and nothing but a shift lowered a hidden share.
- The hidden share against a million unreported keys, at four loads. They agree within 0.05 points.
- Bytes that were doubled, padded, zeroed or empty, which were all refused. Two million forgeries
  with a right checksum caused no panic, and a later report to those that loaded was safe.
- Shifting, saving, loading, shrinking and merging at 100 MB, 800 MB and 4.4 GB. Their times grow in
  proportion, and each table loaded as an equal one.
- README.md's two programs and the demo, which print what they should.

### For the owner to decide
These follow the rules as they're written, but could hurt a user. The first three can call a busy
key idle. In these cases today is 2027-01-01, and "idle" means idle for 180 days.

1. **A slow clock passes README.md's check before a merge.** A server whose clock is a year behind
   reports logo.png today. `is_from_the_future` is false, and the merged table calls logo.png idle.
   "Checking before a merge" only covers fast clocks, which merely delay a cleanup, and doesn't say
   so. Should it also check that a busy server's `newest()` is recent?
2. **So does a table that's shifted back too far.** One starts at 2024-01-01 and is told of logo.png
   at 2026-12-30. Its clock then jumps, and it's told of new.txt at 2099-12-31. Shifted back 26,663
   days, it passes the check, gives 1953 for logo.png, and calls it idle. README.md warns of this in
   bold, but its sample doesn't catch it. The start is now 1951, so a check that the start is
   plausible would.
3. **A start from a right clock is shifted too.** A table starts at 2026-12-01, and its reports are
   26,663 days ahead. Shifted back, it starts in 1953, passes the check, and calls unreported keys
   idle on one month's record. README.md gives the cure for that, but there's none for the other
   way: with reports 3,650 days behind, the shift forward puts the start at 2036-11-28, and merging
   in the true start leaves it there. Should a shift be able to leave the start alone?
4. **Merging both ways between sizes that don't divide each other ruins both tables.** One of
   1,000,000 bytes has 50,000 keys, and hides 0.4%. It's merged into one of 1,500,000 bytes, and that
   is merged back. With no new reports, it hides 7% after one round, 54% after four and 96% after
   ten. A report from the far future spreads in the same way: between 64,000 and 100,000 bytes, just
   one kept 134 of 1,000 idle keys from looking idle after 73 rounds. README.md advises sizes that
   divide each other, which stayed at 0.4%. But it doesn't say that the loss grows with every round,
   and it says that "one report only affects one block".
5. **Repeated shifts creep quickly,** which bears on the open question in NOTES.md. In one block,
   with a report from today, a key that's 200 days old is given a last time 196 days back. After
   one, two and ten shifts of 5 minutes, that's 182, 168 and 83 days. So two small corrections can
   stop it from looking idle. After ten shifts of -8 hours, its first time is 506 days back. Even
   one such shift can leave a first time out by a quarter of its age: 226 days became 282.
6. **README.md's nightly job doesn't grow at all if its first choice is too large.** With 80 million
   active keys in 128 MB, 75% are hidden. Eight times that size is over `largest_size`, so it stays
   at 128 MB and says nothing, though 512 MB would fit.

## 2027-01-09, a second look at the same code
**No bug found.** From projects that import the package, I tried what the review above didn't:
- Three earlier versions beside this one, each added under another name. They save the same bytes,
  and give the same answers for tables that this one shifted and resized. The first version refuses
  a table that has a start.
- The same 60,000 random steps in optimized, development, JavaScript and Wasm builds, which gave the
  same answers and bytes. Also `stet publish`, and `stet prove deps` and a release in an importer.
- Merging a table into itself, and 20 tasks that report to, save, grow and merge one shared table.
  Batches of 0 to 59 reports with ties, and keys that were empty, 1 MB long or a saved table.
- Saving and loading 1,144 mixes of size, seed and start, chosen where a saved number changes width.
- Peak memory to save, load, shift and resize at up to 800 MB, which is what README.md says. Times
  for batches of one, for a table inside a Map or a port, and for merges between 64 bytes and 256 MB.
- Seven shapes of key, such as big-endian ids, floats and IP addresses, which hide at the usual rate.
  The keys that two seeds hide overlap only by chance.
- README.md's nightly job from 120 starting times, and its advice for a `FirstSeen` over ten years.

### For the owner to decide
These carry on from the list above, with the same today and the same "idle". The first two can call
a busy key idle.

7. **A hole in the record can't be seen.** Of 400 daily pieces, each with the whole record's start,
   the one from ten days ago isn't merged. It has logo.png's only use, so logo.png is called idle,
   while the start and the newest time both look right. A server that restarts from an older save
   has the same hole. README.md warns of both, but doesn't say what to do after a crash. Should it
   say to replay the lost reports, or else to merge in an empty table that starts now?
8. **A clock that was reset to 1970 for a while passes every check,** even the one that gap 1
   suggests. logo.png is used today but reported in 1970, and new.txt is reported once the clock is
   right. The start and the newest time look right, and logo.png is called idle. Merging such a
   `FirstSeen` also moved a 30-day-old key's first time to 1970 for good, though README.md says that
   it "only needs the check of `newest()`". Should a table tell its oldest time too?
9. **The hidden share can look healthy while almost nothing is cleaned up.** A table of 1,000,000
   bytes has 10,000 keys that were last seen 200 days ago, and 50,000 busy ones from a clock that's a
   year ahead. The share is 0.6%, but 9,582 of the idle keys are missed. With a right clock it's
   0.4%, and 42 are. The share is right as it's defined, for keys that were never reported, but
   "Growing a table" says that "40,000 means that 4% of idle keys are missed", with no exception.
10. **Growing a `FirstSeen` as README.md advises takes about 100 bytes a key.** One of 1,000,000
    bytes gets 1,000 new keys a night, and is doubled at 1% and at each further point. It reaches
    256 MB in seven years, and hides 8.6% after ten. One that had 32 MB all along hides 3.3%. Should
    README.md say to size it for its whole life, and give this advice a limit as it does the nightly
    job?
11. **An importer that says `must not panic` can't be released.** With that line, a `main` that
    calls `new`, `report` and `is_idle_since` is refused, since "`is_idle_since` may panic". So are
    calls of `from_bytes` and `resized`. Nothing did panic, and `must only panic explicitly` passes,
    so this may be a limit of the toolchain. `stet publish` passes, but its 23 `not-assumed`
    warnings mean that importers have to prove again any claim that they rely on. README.md mentions
    neither.
