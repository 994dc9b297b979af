# Reviews

## 2027-01-06, at 0d4e435

### Bugs, worst first
1. **`--out` saves over the journey if that's piped in by a path.**

       cp journeys/owl.train j.train
       cat j.train | tmp/main /dev/stdin -o j.train

   It should refuse with exit code 2, as it does with `-` or nothing in place of `/dev/stdin`. NOTES.md
   says that `--out` never saves over the journey, and that if it came from standard input, any file with
   the same bytes is taken to be it. Instead it exits with 0, says nothing, and j.train is now an SVG. The
   journey is lost in the same way with `--log`, and by `tmp/main <(cat j.train) -o j.train`.

2. **A circle of over 1,000 `like`s is passed over for a later mistake.** This is minor, since the note
   that's given is true too.

       { echo engine; echo 'mail "M1" like "M1001"'
         seq 2 1001 | awk '{ printf "mail \"M%d\" like \"M%d\"\n", $1, $1 - 1 }'
         echo via A; } | tmp/main

   The note should be at 2:16, on `"M1001"`. NOTES.md says that a circle is judged against the whole train
   as written, and takes the turn that a misspelling would. A circle of 1,000, whose train is also too
   long, is blamed there. Instead the note is at 1001:1, on the train's length. The last line of
   test/long_likes.sh expects that, so it and NOTES.md disagree.

### For the owner to decide
- **A carriage can't borrow from one behind it,** though the ticket says "any other named carriage".
  `engine`, `tank like "W"`, `dining "W" size 30`, `via A` gets a note at 2:11. That's deliberate, to keep
  SPEC.md's rule on edits, and is the first question in NOTES.md.
- **A journey that's edited on its way in isn't protected.** `sed s/240/200/ j.train | tmp/main -o j.train`
  replaces the owl with its picture, without a word. NOTES.md allows that, since the bytes differ.
- **Large figures take minutes, with no word meanwhile.** `engine long 0`, 200 lines of `tank size 600`
  and `via A` took 86 s. README.md warns of it, and says about a minute. 999 plain sleepers took 22 s,
  where it says 14, and their log 28 s, where it says 20.

### Also tried, with nothing wrong
- 3,000 generated trains with `like`, against a separate model, with twins, chains, circles, and names such
  as "like" and "size". The 593 that were refused had the right word blamed. The rest gave the picture and
  the log of the written-out train. In a random view of each, no dot changed, and the log's total matched.
- 3,000 generated journeys, half with numbers at the ends of their ranges. None crashed, and each of the
  2,467 suggested `from` lines was accepted and drew no further advice.
- About 60 odd programs by hand: slips with `like`, two mistakes at once, odd numbers, names with markup,
  emoji or invisible characters, CRLF, UTF-16, no words, and the command's own output.
- Saving through soft and hard links, to a folder and to devices, printing to a full disk, and odd values
  of `--follow`.
- The six journeys in a browser, each with an edit that it suggests. The ammonite has the dots that it had
  before `like`.

## 2027-01-06, a second look, at 3ed2705

The code is as it was, so both bugs above stand. This review looked at the drawing's geometry, the page's
type, what the notes advise, and more ways to read and save. All three of its bugs are minor.

### Bugs, worst first
1. **`like` on the engine gets wrong advice.**

       printf 'engine like "W"\ndining "W"\nvia A\n' | tmp/main

   The note should give the engine's settings, `long` and `size`, as it does for `engine bend 3` and
   `engine ink 3`. NOTES.md speaks of that list for this very case. Instead it asks `Might you have meant
   "size"?` of a word that's spelled right, and `engine size "W"` is refused in turn.

2. **A name with wide small letters or dashes overruns its column.**

       printf 'engine\nsleeper\nvia "Moscow—Warsaw—Rome"\n' | tmp/main

   NOTES.md says that a long name is set in smaller type to fit its place, which for a country is 150 wide.
   In Chromium, with Liberation Serif, this one is 168 wide, and sticks out past the timetable's rule.
   "Uummannaq Kommune" is 154, and "Հայաստանի Հանրապետություն", in a fallback font, is 189 and almost
   meets the next column's time. A title of 30 m's is 1,334 wide, on a page of 1,296.

3. **A tiny disc or stroke can vanish just inside the sheet's bottom edge.**

       printf 'from x 600 y 899\nengine long 0 size 1\ndining size 1\nvia A\n' | tmp/main --log

   It should show a dot, as it does at `y 893`. Both figures are on the sheet, and NOTES.md says that lines
   and discs never get too thin to show. Instead the total is 0. The advice on fitting does come.

### For the owner to decide
- **Some names left without quotes no longer get the word about quotes.** Before `like`, `sleeper Alice`
  was told that a name travels in double quotes. Now it's only asked `Might you have meant "like"?`, as are
  Lily, Lisa, Luke, Lake and Duke. The ticket and NOTES.md allow that.
- **Leaving out the word `like` gets a note that's out of date.** `dining "B" "Whorl"` is told that quotes
  are "only for a name, which comes second on its line", though a name may now follow `like` too.
- **A no-break space silently makes a custom part of a country's name.** `via Bohemia mirrors`, with
  U+00A0 before `mirrors`, as pasted text may have, is accepted as a country called "Bohemia mirrors".
- **`--out` replaces any other journey without a word,** as in `tmp/main -o owl.train fern.train`. So it
  does one whose first line was read already: `{ read -r line; tmp/main -o j.train; } < j.train`.

### Also tried, with nothing wrong
- 4,500 generated journeys, without mail vans or `rattles`, against a separate pen that moves in small
  steps. Every line, stem, ring and disc had dots where that pen went. Moving the departure moved every
  dot with it, and no ink was found off the sheet without the advice on fitting.
- The same journeys, turned left for right. The 1,500 made without discs or mountains gave exact mirror
  images. Those two don't, since a disc or an upright mountain is always lit from the left.
- 2,451 copies of the six journeys, cut short, doubled or with a word changed, against the program as it
  was before `like`. Pictures, exit codes and notes were the same, but for `like` in the list of settings.
- Named pipes, dangling and looping links, `-o /dev/stdout` while appending, closed standard streams,
  file modes, and file names that are 255 bytes long or aren't UTF-8.
- 20 million blank lines, a million countries, a million `like`s, a word of 20 MB, a name and a number of
  10 MB each, and 5,000 `--follow`s. Each took under 3 s.
- Arabic, Hebrew and Cyrillic names in a browser.
