# Notes

## Rules that must always hold
1. Every journey ends, however it's written.
2. The whole train performs in the first country. Each border takes just the last carriage, the train
   carries on from where the pen stopped, and the last thing drawn is the engine's single stroke.
3. Changing a carriage never alters what was drawn before its first move. So the picture is never
   scaled to fit the sheet, and no carriage borrows from one behind it.
4. The dots thin toward dawn: the same move never prints heavier in a later country.
5. The timetable shows each carriage in the country where it really made its last move.
6. A journey with no mistake runs, with up to 1,000 vehicles, counting the engine. Any mistake, such as
   a longer train or a wrong `like`, gets a courteous note that points to the exact word, and never a
   crash, a hang or half a picture.
7. The conductor calls the last stroke hidden exactly when it would print at least one dot on a bare
   sheet, and earlier moves have taken every one of those dots. The log agrees on whether it's hidden,
   and behind which move.
8. Looking never changes the drawing: each dot in any view has the place and size that it has in the
   finished picture, and its ink too unless it's grey.
9. The log's total is exactly the number of dots that aren't grey in the picture with the same options.
10. A journey that runs with `like` gives exactly the picture and the log that it gives with the numbers
    written out.
11. Saving never replaces a file that holds a journey which would run, however the command is given its
    input.
12. Changing a plain space outside quotes for another kind never changes the picture, the log, or the
    line and column of a note.

## Other rules

### Reading a journey
- A journey's text has no greatest size. It's read whole before any note is written.
- Numbers may have decimals. Angles run from -360 to 360, `ink`, `shrinks` and `rattles` from 0 to
  100, `x` and `y` a million either way, and the rest from 0 to a million.
- A name can't be blank, or hold control characters or bytes that aren't UTF-8. Plain spaces at its ends
  don't count. That goes for the name after `like` too.
- A route with more countries than the train has vehicles is a mistake.
- A train whose customs grow it more than 10^100 times, over any stretch of the night, is a mistake,
  even if it shrank first. Its numbers couldn't be relied on.
- A line that gives all four of its own settings borrows nothing, and may name a carriage behind it.

### Which mistake gets the note
- Only one mistake is reported. It's the first of these that the journey has:
  1. The earliest word that's wrong on its own line, is the 1,001st vehicle, or is a name after `like`
     that no carriage has or that leads back to its own line.
  2. No train, or else no route.
  3. A route that's too long, or else one that's overgrown.
  4. A carriage that borrows from one behind it. The note is on the name.
- Names after `like`, and the route, are judged against the whole train as written, even past a mistake.
- A route's mistake takes the place of the note on the 1,001st vehicle if it's blamed on an earlier line,
  and every `via` line can be read.
- A circle of over 1,000 `like`s gets the note on the train's length.
- In `size like "A"`, it's `size` that lacks a number. On the engine's line, the note is on `like`, which
  its list of settings doesn't have.

### What a note says
- A note shows a pasted space as it was written, and its underline allows for a wide one.
- A note that lists the settings goes on to say that a name travels in double quotes, if the refused
  word comes straight after a vehicle's keyword or a country's unquoted name. One that asks "Might you
  have meant" never does.
- Guesses ignore capitals, so `Like` is never taken for a slip for another setting, any more than `like` is.
- The word on a hidden last stroke names the earliest move on a tie, and that may be the engine's own. It
  goes to standard error, ahead of any advice on fitting.
- The advice on fitting goes by a box around each figure, so it can come when all the ink is on the
  sheet, as when leaves point away from a nearby edge.

### The picture
- The same journey always gives the same picture. Chance depends only on a move's country number, its
  carriage's place in the train, and where it is on the sheet.
- Every train leaves at 21:00 and arrives at 06:00, with equal time in each country. The ink warms
  from blue-black to red over the night.
- Lines and discs never get too thin for the dots to show, however far the train shrinks. That takes
  in rings and stems. Specks, leaves, stars, peaks and inks below 4 may fade to nothing, without a word.
  A tiny figure at the sheet's very edge may print no dot, and then the advice on fitting comes.
- A long name's type has no smallest size. In the timetable and the line under the headline, a capital
  counts as two letters, unless a small letter follows it. Sizes go by tenths, so a name of some
  thousands of letters has size 0.
- Grey dots lie beneath all the inked ones. A followed carriage's row is marked even if it's still to come.

### Options
- `--out` leaves alone a file that it can't read, since that may hold a journey. The trouble with reading
  it is reported, with exit code 2.
- If the journey came from standard input, `--out` takes any file with exactly the same bytes to be it.
- `--out` goes by the file that a name leads to, so `-o /dev/stdout >> owl.train` is refused too.
- A time has two digits on each side of its colon, and midnight is 00:00, so `1:30` and `24:00` are
  refused. If `--until` is repeated, only the last is read.
- The timetable's times are rounded down to the minute, and `--until` goes by those. In a train of over
  540 vehicles, countries can share a time, and are then kept or left out together.
- `--follow 03` is No. 3. A carriage whose name is all digits can only be followed by its number. A name
  is given without its quotes, and may begin with a dash. "Sleeper" and the like aren't names.
- Of several troubles, just the first is reported, in this order: a bad time, a journey that can't be
  read, a file that mustn't be saved over, a mistake in the journey, and the first `--follow` that picks
  no carriage.
