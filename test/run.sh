#!/bin/sh
# Tests the output and exit codes of the built program, $PROGRAM. It runs in an empty folder.
set -eu

printf 'engine\nsleeper\ndining\nmail\nvia Bohemia turns 40\n' > owl.train
"$PROGRAM" owl.train -o saved.svg
"$PROGRAM" < owl.train > printed.svg
cmp saved.svg printed.svg
grep -q 'h0M' saved.svg

code=0
echo 'engin' | "$PROGRAM" > out 2> err || code=$?
[ "$code" = 1 ]
[ ! -s out ]
grep -qF 'Might you have meant "engine"?' err

cp owl.train kept.train
code=0
"$PROGRAM" -o owl.train < owl.train 2> err || code=$?
cmp owl.train kept.train
[ "$code" = 2 ]

code=0
cat owl.train | "$PROGRAM" /dev/stdin -o owl.train > out 2> err || code=$?
cmp owl.train kept.train
[ "$code" = 2 ]
[ ! -s out ]
grep -q 'would overwrite' err

# Looking for a journey mustn't wait on a pipe, or read all of a large file.
mkfifo pipe
timeout 60 cat pipe > piped.svg &
timeout 60 "$PROGRAM" owl.train -o pipe
wait
cmp saved.svg piped.svg
"$PROGRAM" owl.train -o /dev/null
truncate -s 100G vast
timeout 10 "$PROGRAM" owl.train -o vast
cmp saved.svg vast

"$PROGRAM" --help | grep -q usage
