# Notes

## Open questions
- **Is there one reference point, or many?** The spec speaks of "its reference point". Here each
  block of 60 cells has its own, which advances by itself to the latest time reported to that block.
  With one for the whole table, each advance would rewrite gigabytes, and one report from a broken
  clock would blur every key for good. So there's no call to read or advance it.
- **How fine should recent times be?** The spec only speaks of months. Times are kept to five
  minutes at best, which lets one byte cover every time that a `Moment` can hold.
- **Should a table know when it started?** It doesn't, so a new or replaced one says that nearly
  every key has been idle for months, and it's up to the caller not to ask. `new` could take a start
  time, and no key would be idle since before it. That would change the calls and the saved form.
- **Should times far in the future be refused?** Any time is accepted. Answers stay safe, but 50,000
  reports from 70 years ahead left an 800 KB table finding 2% of its idle keys in place of 96%, and
  that can't be undone. To refuse them, `report` would need the present time, and could fail.
- **Can people who choose keys be hostile?** They can keep an idle key from looking idle, even
  without knowing the seed. A keyed hash such as SipHash would stop that, but it's slower, and
  tables that are already saved would still need XXH64.

## Rules that must always hold
1. The last time given for a key is never earlier than a time that I reported for it.
2. The first time given for a key is never later than a time that I reported for it.
3. A key that's declared idle since some moment has no report at or after that moment.
4. Merging tables and coarsening old times never break rules 1 to 3.
5. Old times get coarser, but they don't creep forward, so an idle key does come to look idle.
6. The order of my reports, and how they were split between merged tables, changes no answer.
7. A table never grows, however many keys I report.
