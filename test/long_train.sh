#!/bin/sh
# A thousand carriages make half a million moves, and every one of them is in the timetable.
set -eu

{ echo engine; yes sleeper | head -n 999; echo 'via Bohemia turns 7'; } > long.train
"$PROGRAM" long.train -o long.svg
[ "$(grep -c '>Bohemia</text>' long.svg)" = 1000 ]
[ "$(tail -n 1 long.svg)" = '</svg>' ]
