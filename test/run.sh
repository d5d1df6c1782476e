#!/bin/sh
# Tries the built program, $PROGRAM, on the examples. It runs in an empty folder.
set -eu
example=$(dirname "$0")/../example

"$PROGRAM" "$example/rooms.csv" "$example/forecast.csv" --bookings "$example/bookings.csv" > out
diff "$example/plan.txt" out

"$PROGRAM" "$example/small-rooms.csv" "$example/small-forecast.csv" --together > out
diff "$example/together.txt" out

"$PROGRAM" "$example/small-rooms.csv" "$example/lengths-forecast.csv" --csv limits > out 2> err
diff "$example/limits.csv" out
test "$(cat err)" = 'roomnight: open stays left out of 2027-03-01 standard saver: nights 1'

code=0
"$PROGRAM" "$example/rooms.csv" missing.csv 2> err || code=$?
test "$code" = 2
grep -q 'no such file or folder' err
