#!/bin/sh
# Every length between a rate's stays is weighed, and that has to be quick even if they're centuries apart.
set -eu
printf 'room_type,rank,rooms\nstandard,1,2\nsuite,2,1\n' > rooms.csv
cat > forecast.csv << END
arrival,nights,room_type,rate,price,demand,deviation
2027-03-01,1,standard,flex,100,1,
2027-03-01,500000,standard,flex,100,0,
END

timeout 60 "$PROGRAM" rooms.csv forecast.csv --csv limits > out
test "$(tail -n +2 out)" = 2027-03-01,standard,flex,1,500000,open
