#!/bin/sh
# The log of 999 plain sleepers has half a million lines, and takes under a minute.
set -eu

{ echo engine; yes sleeper | head -n 999; echo 'via A'; } > long.train
timeout 60 "$PROGRAM" long.train --log -o long.log 2> err
[ "$(grep -c '^  No\. ' long.log)" = 500500 ]
[ "$(grep -c '^..:.. A$' long.log)" = 1000 ]
shown=$(awk '/^  No\. / { total += $6 } END { print total }' long.log)
[ "$(tail -n 1 long.log)" = "Total: $shown shown" ]

grep -qF 'hidden behind No. 3 in A.' err
tail -n 2 long.log | grep -q '^  No\. 1 Engine, line 1: 0 shown, .* most behind No\. 3 at '
