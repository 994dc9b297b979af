# Notes

## Open questions about the spec
- **What if the train and the list of countries differ in length?** A train of n vehicles performs
  n times, so that it always ends with the engine alone. A shorter list starts again from its top,
  and each of those borders still costs a carriage. A longer list is a mistake.
- **Does a custom outlast its country?** Mirroring, shrinking and turning do: whatever passes through
  stays that way. Shells and ferns come from that.
- **May the picture be scaled to fit the page?** No. Changing a late carriage would then move all
  that was drawn before it. The sheet is fixed, and the journey says where on it to start.

## Rules that must always hold
1. Every journey ends, however it's written.
2. The whole train performs in the first country. Each border takes just the last carriage, and the
   last thing drawn is the engine's single stroke.
3. After a border, the train carries on from where the pen stopped.
4. Changing a carriage never alters what was drawn before its first move.
5. The dots thin toward dawn: the same move never prints heavier in a later country.
6. The timetable shows each carriage in the country where it really made its last move.
7. A mistake gets a courteous note that points to the exact word, and never a crash or half a picture.
