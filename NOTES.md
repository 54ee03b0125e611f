# Notes

## Open questions
None.

## Rules that must always hold
1. The last time given for a key is never earlier than a time that I reported for it.
2. The first time given for a key is never later than a time that I reported for it.
3. A key that's declared idle since some moment has no report at or after that moment.
4. Merging tables and coarsening old times never break rules 1 to 3.
5. Old times get coarser, but they don't creep forward, so an idle key does come to look idle.
6. The order of my reports and merges, and how the reports were split between merged tables, changes
   no answer, the start and the newest time included.
7. A table never grows, however many keys I report.
8. No key is ever declared idle since a moment before the start of the table, or of any table merged
   into it.
9. The newest time is never earlier than any report, and is less than five minutes after the newest
   one.
