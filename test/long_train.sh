#!/bin/sh
# A thousand carriages make half a million moves, and every one of them is in the timetable.
set -eu

{ echo engine; yes sleeper | head -n 999; echo 'via Bohemia turns 7'; } > long.train
"$PROGRAM" long.train -o long.svg
[ "$(grep -c '>Bohemia</text>' long.svg)" = 1000 ]
[ "$(tail -n 1 long.svg)" = '</svg>' ]

# A million would make more moves than any memory holds.
{ echo engine; yes mail | head -n 1000000; echo 'via Bohemia'; } > endless.train
code=0
"$PROGRAM" endless.train -o endless.svg > out 2> err || code=$?
[ "$code" = 1 ]
[ ! -s out ]
[ ! -e endless.svg ]
grep -q '^endless.train:1001:1: a note from the conductor$' err
