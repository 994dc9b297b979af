# Reviews

## 2027-01-06, at 0d4e435

### Bugs, worst first
1. **`--out` saves over the journey if that's piped in by a path.**

       cp journeys/owl.train j.train
       cat j.train | tmp/main /dev/stdin -o j.train

   It should refuse with exit code 2, as it does with `-` or nothing in place of `/dev/stdin`. NOTES.md
   says that `--out` never saves over the journey, and that if it came from standard input, any file with
   the same bytes is taken to be it. Instead it exits with 0, says nothing, and j.train is now an SVG. The
   journey is lost in the same way with `--log`, and by `tmp/main <(cat j.train) -o j.train`.

2. **A circle of over 1,000 `like`s is passed over for a later mistake.** This is minor, since the note
   that's given is true too.

       { echo engine; echo 'mail "M1" like "M1001"'
         seq 2 1001 | awk '{ printf "mail \"M%d\" like \"M%d\"\n", $1, $1 - 1 }'
         echo via A; } | tmp/main

   The note should be at 2:16, on `"M1001"`. NOTES.md says that a circle is judged against the whole train
   as written, and takes the turn that a misspelling would. A circle of 1,000, whose train is also too
   long, is blamed there. Instead the note is at 1001:1, on the train's length. The last line of
   test/long_likes.sh expects that, so it and NOTES.md disagree.

### For the owner to decide
- **A carriage can't borrow from one behind it,** though the ticket says "any other named carriage".
  `engine`, `tank like "W"`, `dining "W" size 30`, `via A` gets a note at 2:11. That's deliberate, to keep
  SPEC.md's rule on edits, and is the first question in NOTES.md.
- **A journey that's edited on its way in isn't protected.** `sed s/240/200/ j.train | tmp/main -o j.train`
  replaces the owl with its picture, without a word. NOTES.md allows that, since the bytes differ.
- **Large figures take minutes, with no word meanwhile.** `engine long 0`, 200 lines of `tank size 600`
  and `via A` took 86 s. README.md warns of it, and says about a minute. 999 plain sleepers took 22 s,
  where it says 14, and their log 28 s, where it says 20.

### Also tried, with nothing wrong
- 3,000 generated trains with `like`, against a separate model, with twins, chains, circles, and names such
  as "like" and "size". The 593 that were refused had the right word blamed. The rest gave the picture and
  the log of the written-out train. In a random view of each, no dot changed, and the log's total matched.
- 3,000 generated journeys, half with numbers at the ends of their ranges. None crashed, and each of the
  2,467 suggested `from` lines was accepted and drew no further advice.
- About 60 odd programs by hand: slips with `like`, two mistakes at once, odd numbers, names with markup,
  emoji or invisible characters, CRLF, UTF-16, no words, and the command's own output.
- Saving through soft and hard links, to a folder and to devices, printing to a full disk, and odd values
  of `--follow`.
- The six journeys in a browser, each with an edit that it suggests. The ammonite has the dots that it had
  before `like`.
