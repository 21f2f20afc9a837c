#!/bin/sh
# Runs the built program, $PROGRAM, through an evening with several staff at once.
set -eu

expect() {
  wanted=$1
  shift
  "$PROGRAM" "$@" > out
  grep -qF -- "$wanted" out || { echo "$*: expected '$wanted', but got: $(cat out)"; exit 1; }
}

# In this zone it's now about noon, so the night can't change during the test.
TZ=CAF$(( $(date -u +%k) - 12 ))
export TZ

printf 'piece,grams,full,minimum\ndie,4.1,2,2\nrobber,9,1,1\n' > catan.csv
printf 'piece,grams,full,minimum\ntile,3.2,100,96\n' > azul.csv
expect 'on the shelf' add Catan catan.csv --grams 1200
expect 'on the shelf' add Azul azul.csv --grams 900

for table in $(seq 20); do "$PROGRAM" weigh Catan 1200 -t "$table" > /dev/null & done
wait
[ "$("$PROGRAM" show Catan | grep -c 'after table')" = 20 ] || { echo 'a weighing was lost'; exit 1; }

expect 'Weigh it again' weigh Catan 1196 -t 3
expect 'Weigh it again' weigh Azul 904 -t 4
expect 'No boxes to open' tonight
expect 'lasting change' weigh Catan 1196
expect '1 × die in Azul' tonight
expect 'off the shelf' count Catan die=1
[ "$("$PROGRAM" shelf)" = Azul ] || { echo 'Catan is still on the shelf list'; exit 1; }
expect 'on the shelf' count Catan die=2
expect Catan shelf
