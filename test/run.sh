#!/bin/sh
# Runs the built program, $PROGRAM, on the examples.
set -eu
examples=$(dirname "$0")/../examples

"$PROGRAM" "$examples/broken-trail.txt" > out
diff "$examples/broken-trail.out" out

"$PROGRAM" < "$examples/stormy-day.txt" > out
grep -qF '3 sent, 2 shown, 1 still waiting.' out

"$PROGRAM" < /dev/null > out
grep -qF '0 sent, 0 shown, 0 still waiting.' out

code=0
printf '\377' | "$PROGRAM" 2> err || code=$?
[ "$code" = 1 ]
grep -qF "isn't UTF-8" err
