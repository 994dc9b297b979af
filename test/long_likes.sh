#!/bin/sh
# A chain of `like`s may be as long as the train, and so may a circle.
set -eu

chain() { seq 2 "$1" | awk '{ printf "mail \"M%d\" like \"M%d\"\n", $1, $1 - 1 }'; }
settings='long 3 bend 1 size 9 ink 70'

{ echo engine; echo "mail \"M1\" $settings"; chain 999; echo 'via A'; } > chain.train
sed "s/like .*/$settings/" chain.train > written.train
for option in '' --log; do
  "$PROGRAM" chain.train $option > chain.out 2>&1
  "$PROGRAM" written.train $option > written.out 2>&1
  cmp chain.out written.out
done

# A circle of $1 carriages gets a note at $2.
check_circle() {
  { echo engine; echo "mail \"M1\" like \"M$1\""; chain "$1"; echo 'via A'; } > circle.train
  code=0
  timeout 60 "$PROGRAM" circle.train > out 2> err || code=$?
  [ "$code" = 1 ]
  [ ! -s out ]
  grep -q "^circle.train:$2: a note from the conductor$" err
}

check_circle 999 2:16
check_circle 1000000 1001:1
