# Notes

## Open questions
- Is it fine that rule 6 now speaks of splitting reports only between tables of one size? A smaller
  table can't tell where a key would go in a larger one, so a report that arrives through it may
  give looser answers than one made directly. Only refusing such merges would avoid that.

## Rules that must always hold
1. The last time given for a key is never earlier than a time that I reported for it.
2. The first time given for a key is never later than a time that I reported for it.
3. A key that's declared idle since some moment has no report at or after that moment.
4. Merging tables and coarsening old times never break rules 1 to 3.
5. Old times get coarser, but they don't creep forward, so an idle key does come to look idle.
6. The order in which I report to one table and merge others into it, of whatever sizes, changes no
   answer, the start and the newest time included. Nor does how the reports were split between
   merged tables of one size.
7. A table never grows, however many keys I report. Resizing makes a copy.
8. No key is ever declared idle since a moment before the start of the table, or of any table merged
   into it.
9. The newest time is never earlier than any report, and is less than five minutes after the newest
   one.
10. No resize or merge across sizes makes any key's last time earlier or its first time later, or
    calls it idle where either table didn't.
11. Resizing two tables of one size and then merging them gives the same table as merging and then
    resizing.
12. No report, merge or resize lowers the hidden share at any moment. When it's zero, every key is
    idle since that moment, or for a FirstSeen, no key has a first time before it.
