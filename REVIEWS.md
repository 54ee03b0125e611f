# Reviews

## 2027-01-09, after `shift` was added
**No bug found.** From a separate project that imports the package, I tried:
- 30,000 random lives of both tables, which mixed reports, batches, resizes, merges across sizes,
  shifts, saves and loads. Times were near today, 1970 and both ends of time, and often on a step's
  edge. In 7.6 million comparisons with a plain list, no answer was unsafe. The start and the newest
  time were always right, and nothing but a shift lowered a hidden share.
- The hidden share against a million unreported keys, at four loads. They agree within 0.05 points.
- Bytes that were doubled, padded, zeroed or empty, which were all refused. Two million forgeries
  with a right checksum caused no panic, and a later report to those that loaded was safe.
- Shifting, saving, loading, shrinking and merging at 100 MB, 800 MB and 4.4 GB. Their times grow in
  proportion, and each table loaded as an equal one.
- README.md's two programs and the demo, which print what they should.

### For the owner to decide
These follow the rules as they're written, but could hurt a user. The first three can call a busy
key idle. In these cases today is 2027-01-01, and "idle" means idle for 180 days.

1. **A slow clock passes README.md's check before a merge.** A server whose clock is a year behind
   reports logo.png today. `is_from_the_future` is false, and the merged table calls logo.png idle.
   "Checking before a merge" only covers fast clocks, which merely delay a cleanup, and doesn't say
   so. Should it also check that a busy server's `newest()` is recent?
2. **So does a table that's shifted back too far.** One starts at 2024-01-01 and is told of logo.png
   at 2026-12-30. Its clock then jumps, and it's told of new.txt at 2099-12-31. Shifted back 26,663
   days, it passes the check, gives 1953 for logo.png, and calls it idle. README.md warns of this in
   bold, but its sample doesn't catch it. The start is now 1951, so a check that the start is
   plausible would.
3. **A start from a right clock is shifted too.** A table starts at 2026-12-01, and its reports are
   26,663 days ahead. Shifted back, it starts in 1953, passes the check, and calls unreported keys
   idle on one month's record. README.md gives the cure for that, but there's none for the other
   way: with reports 3,650 days behind, the shift forward puts the start at 2036-11-28, and merging
   in the true start leaves it there. Should a shift be able to leave the start alone?
4. **Merging both ways between sizes that don't divide each other ruins both tables.** One of
   1,000,000 bytes has 50,000 keys, and hides 0.4%. It's merged into one of 1,500,000 bytes, and that
   is merged back. With no new reports, it hides 7% after one round, 54% after four and 96% after
   ten. A report from the far future spreads in the same way: between 64,000 and 100,000 bytes, just
   one kept 134 of 1,000 idle keys from looking idle after 73 rounds. README.md advises sizes that
   divide each other, which stayed at 0.4%. But it doesn't say that the loss grows with every round,
   and it says that "one report only affects one block".
5. **Repeated shifts creep quickly,** which bears on the open question in NOTES.md. In one block,
   with a report from today, a key that's 200 days old is given a last time 196 days back. After
   one, two and ten shifts of 5 minutes, that's 182, 168 and 83 days. So two small corrections can
   stop it from looking idle. After ten shifts of -8 hours, its first time is 506 days back. Even
   one such shift can leave a first time out by a quarter of its age: 226 days became 282.
6. **README.md's nightly job doesn't grow at all if its first choice is too large.** With 80 million
   active keys in 128 MB, 75% are hidden. Eight times that size is over `largest_size`, so it stays
   at 128 MB and says nothing, though 512 MB would fit.
