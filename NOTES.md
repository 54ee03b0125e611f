# Notes

## Open questions
- Should README.md's check before a merge also refuse a start that's implausibly early? A table
  that's shifted back too far passes it today, and can call a busy key idle. Say that one starts at
  2024-01-01 and is told of logo.png at 2026-12-30. Its clock then jumps, and it's told of new.txt
  at 2099-12-31. Shifted back 26,663 days, it has a plausible newest time and gives 1953 for
  logo.png. Only its start, which is now in 1951, shows the mistake.

## Rules that must always hold
After a shift, these speak of reports and starts as it moved them.

1. **Answers are safe,** through any merges, resizes, shifts and coarsening. A key's last time is
   never earlier than a report of it, and its first time is never later. It's never called idle
   since a moment at or before such a report, or before the start of the table or of any table that
   was merged into it.
2. **No resize or merge narrows an answer.** Neither makes a key's last time earlier or its first
   time later, or calls it idle where either table didn't. Neither of them, nor a report, lowers the
   hidden share at any moment.
3. **A hidden share of zero hides nothing.** Every key is then idle since that moment, or for a
   FirstSeen, no key has a first time before it.
4. **Old times get coarser, but they don't creep,** so an idle key does come to look idle. A shift
   may round a time once more, unless it's in the newest 80 minutes of its block.
5. **Order changes no answer,** the start and the newest time included. That covers the order of
   reports and of merges of whatever sizes, and how reports were split between merged tables of one
   size. Two tables of one size also give the same table, whether they're resized before or after
   they're merged.
6. **A table never grows,** however many keys are reported. Resizing makes a copy.
7. **The newest time is right.** It's never earlier than any report, and is less than five minutes
   after the newest one.
8. **A shift moves times by its offset.** Away from the ends of time, it moves the newest time
   exactly, and `shift` moves the start too. `shift_reports` never changes the start. A table with
   no newest time still has none, and a shift by zero leaves a table equal to what it was.
9. **README.md's samples run as shown,** and do what it says.

## Other rules
- A report that's shifted past an end of time counts as made at that end, and is rounded like any
  report there. So a last time or newest time that passes the earliest moment is the end of that
  moment's five-minute step, and a first time that passes the latest moment is the start of its step.
