# Notes

## Open questions about the spec
- **May `--out` replace a file that it can't read?** No, though "other files" are to be written as before.
  It may hold a journey, so rule 15 wins, and the trouble with reading it is reported with exit code 2.
- **What if the train and the list of countries differ in length?** A train of n vehicles performs
  n times, so that it always ends with the engine alone. A shorter list starts again from its top,
  and each of those borders still costs a carriage. A longer list is a mistake.
- **Does a custom outlast its country?** Mirroring, shrinking and turning do: whatever passes through
  stays that way. Shells and ferns come from that.
- **May the picture be scaled to fit the page?** No. Changing a late carriage would then move all
  that was drawn before it. The sheet is fixed, and the journey says where on it to start.

## Rules that must always hold
1. Every journey ends, however it's written.
2. The whole train performs in the first country. Each border takes just the last carriage, and the
   last thing drawn is the engine's single stroke.
3. After a border, the train carries on from where the pen stopped.
4. Changing a carriage never alters what was drawn before its first move.
5. The dots thin toward dawn: the same move never prints heavier in a later country.
6. The timetable shows each carriage in the country where it really made its last move.
7. A mistake gets a courteous note that points to the exact word, and never a crash or half a picture.
8. A train of 1,000 vehicles runs, counting the engine, and a longer one gets a note and never a crash.
9. The conductor calls the last stroke hidden exactly when it is: when it would print at least one dot
   on a bare sheet, and earlier moves have taken every one of those dots.
10. Looking never changes the drawing: each dot in any view has the place and size that it has in the
    finished picture, and its ink too unless it's grey.
11. The log's total is exactly the number of dots that aren't grey in the picture with the same options.
12. The log and the conductor agree on whether the last stroke is hidden, and behind which move.
13. A journey that runs with `like` gives exactly the picture and the log that it gives with the numbers
    written out.
14. A mistake with `like` gets a note on the exact word, and never a hang or a crash.
15. Saving never replaces a file that holds a journey which would run, however the command is given its
    input.
16. Changing a plain space outside quotes for another kind never changes the picture, the log, or the
    line and column of a note.

## Other rules
- A program's text has no greatest size, as the owner decided. It's read whole before any note is written.
- Only a program's first mistake is reported, and then nothing is printed or saved. A route that's
  too long or overgrown is judged against the whole train as written, and only comes before the note on
  the 1,001st vehicle if it's blamed on an earlier line.
- A note shows a pasted space as it was written, and its underline allows for a wide one.
- The name after `like` is read like any other: plain spaces at its ends don't count, and one that's blank,
  smudged or left open gets the usual note, on the name. In `size like "A"`, it's `size` that lacks a number.
- A carriage can't borrow from one behind it, as the owner decided. That gets a note on the name, but only
  if the journey has no other mistake. A line that gives all four of its own settings borrows nothing,
  and may name a carriage behind it.
- The engine can't say `like`, as the owner decided. The note is on that word, which the engine's list of
  settings doesn't have.
- A name that no carriage has, and a carriage that's like itself, are judged against the whole train as
  written. Among other mistakes, they take the turn that a misspelling of that word would. But a circle
  of over 1,000 `like`s gets the note on the train's length, as the owner decided.
- A note that lists the settings goes on to say that a name travels in double quotes, if the refused
  word comes straight after a vehicle's keyword or a country's unquoted name. One that asks "Might you
  have meant" never does.
- Guesses ignore capitals, so `Like` is never taken for a slip for another setting, any more than `like` is.
- The same program always gives the same picture. Chance depends only on a move's country number, its
  carriage's place in the train, and where it is on the sheet.
- The engine's last stroke slips behind earlier figures like any other, and need not be seen. The word
  on a hidden one names the single move that took the most of its dots, or on a tie the earliest, and
  that may be the engine's own. It goes to standard error, ahead of any advice on fitting.
- The advice on fitting goes by a box around each figure, so it can come when all the ink is on the
  sheet, as when leaves point away from a nearby edge.
- A long name is set in smaller type to fit its place, however small that makes it. In the timetable
  and the line under the headline, a capital counts as two letters, unless a small letter follows it.
  Sizes go by tenths, so a name of some thousands of letters has size 0.
- Every train leaves at 21:00 and arrives at 06:00, with equal time in each country. The ink warms
  from blue-black to red over the night.
- A carriage spends the night in the country of its last move.
- Numbers may have decimals. Angles run from -360 to 360, `ink`, `shrinks` and `rattles` from 0 to
  100, `x` and `y` a million either way, and the rest from 0 to a million.
- A train whose customs grow it more than 10^100 times, over any stretch of the night, is a mistake,
  even if it shrank first. Its numbers couldn't be relied on.
- Lines and discs never get too thin for the dots to show, however far the train shrinks. That takes
  in rings and stems. Specks, leaves, stars, peaks and inks below 4 may fade to nothing, without a word.
  A tiny figure at the sheet's very edge may print no dot, as the owner decided, since the advice on
  fitting comes.
- A name can't be blank, or hold control characters or bytes that aren't UTF-8.
- `--out` never saves over the input, whatever its first word. If that came from standard input, any
  file with exactly the same bytes is taken to be it.
- `--out` goes by the file that a name leads to, so `-o /dev/stdout >> owl.train` is refused too.
- A time has two digits on each side of its colon, and midnight is 00:00, so `1:30` and `24:00` are
  refused. If `--until` is repeated, only the last is read.
- The timetable's times are rounded down to the minute, and `--until` goes by those. In a train of over
  540 vehicles, countries can share a time, and are then kept or left out together.
- `--follow 03` is No. 3. A carriage whose name is all digits can only be followed by its number. A name
  is given without its quotes, and may begin with a dash. "Sleeper" and the like aren't names.
- Grey dots lie beneath all the inked ones. A followed carriage's row is marked even if it's still to come.
- Of several troubles, just the first is reported, in this order: a bad time, a journey that can't be
  read, a file that mustn't be saved over, a mistake in the journey, and the first `--follow` that picks
  no carriage.
