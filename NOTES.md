# Notes

## Open questions
None.

## Rules that must always hold
After a shift, these speak of reports and starts as it moved them.

1. The last time given for a key is never earlier than a time that I reported for it.
2. The first time given for a key is never later than a time that I reported for it.
3. A key that's declared idle since some moment has no report at or after that moment.
4. Merging tables, shifting them and coarsening old times never break rules 1 to 3.
5. Old times get coarser, but they don't creep forward, so an idle key does come to look idle. A
   shift may round a time once more, unless it's in the newest 80 minutes of its block.
6. The order in which I report to one table and merge others into it, of whatever sizes, changes no
   answer, the start and the newest time included. Nor does how the reports were split between
   merged tables of one size.
7. A table never grows, however many keys I report. Resizing makes a copy.
8. No key is ever declared idle since a moment before the start of the table, or of any table merged
   into it.
9. The newest time is never earlier than any report, and is less than five minutes after the newest
   one.
10. No resize or merge across sizes makes any key's last time earlier or its first time later, or
    calls it idle where either table didn't.
11. Resizing two tables of one size and then merging them gives the same table as merging and then
    resizing.
12. No report, merge or resize lowers the hidden share at any moment. When it's zero, every key is
    idle since that moment, or for a FirstSeen, no key has a first time before it.
13. Shifting by zero leaves a table equal to what it was.
14. Away from the ends of time, a shift moves the newest time by exactly the offset, and the start
    too unless I ask to leave it. A table with no newest time still has none.
15. A shift that leaves the start alone never changes it, and no key is then called idle since a
    moment before that start, or since its own report's corrected time.
16. README.md's samples for a broken clock, a gap in the record and a full table run as shown, and
    do what it says.

## Other rules
- A report that's shifted past an end of time counts as made at that end, and is rounded like any
  report there. So a last time or newest time that passes the earliest moment is the end of that
  moment's five-minute step, and a first time that passes the latest moment is the start of its step.
