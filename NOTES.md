# Notes

## Open questions
- **Is there one reference point, or many?** The spec speaks of "its reference point". Here each
  block of 60 cells has its own, which advances by itself to the latest time reported to that block.
  With one for the whole table, each advance would rewrite gigabytes, and one report from a broken
  clock would blur every key for good. So there's no call to read or advance it.
- **How fine should recent times be?** The spec only speaks of months. Times are kept to five
  minutes at best, which lets one byte cover every time that a `Moment` can hold.

## Rules that must always hold
1. The last time given for a key is never earlier than a time that I reported for it.
2. The first time given for a key is never later than a time that I reported for it.
3. A key that's declared idle since some moment has no report at or after that moment.
4. Merging tables and coarsening old times never break rules 1 to 3.
5. Old times get coarser, but they don't creep forward, so an idle key does come to look idle.
6. The order of my reports, and how they were split between merged tables, changes no answer.
7. A table never grows, however many keys I report.
