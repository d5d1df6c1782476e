#!/bin/sh
# However many open stays are left out, their line names them all. Every other length here is free,
# and so closed by the one dear night.
set -eu
printf 'room_type,rank,rooms\nstandard,1,2\nsuite,2,1\n' > rooms.csv
{
  echo arrival,nights,room_type,rate,price,demand,deviation
  echo 2027-03-01,1,standard,flex,100,5,0
  seq 1 2 9999 | sed 's/.*/2027-03-01,&,standard,long,100,0,/'
  seq 2 2 10000 | sed 's/.*/2027-03-01,&,standard,long,0,0,/'
} > forecast.csv

timeout 60 "$PROGRAM" rooms.csv forecast.csv --csv limits > out 2> err
test "$(cat err)" = "roomnight: open stays left out of 2027-03-01 standard long: nights $(seq -s ', ' 3 2 9999)"
