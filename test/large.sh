#!/bin/sh
# Packs ten years of a large force with the built program, $PROGRAM, and then two awkward rosters.
set -eu

round_trip() {
  "$PROGRAM" pack "$1.csv" "$1.rota" 2> "$1.summary"
  "$PROGRAM" unpack "$1.rota" | cmp - "$1.csv"
}

"$PROGRAM" invent --officers 5000 --days 3653 > force.csv
round_trip force
test "$(wc -c < force.rota)" -lt 900000

# The five rotations that the force was invented with come first.
lengths=$(sed -n '6,10p' force.summary | awk '{ print $2 }' | sort -n | tr '\n' ' ')
test "$lengths" = "7 8 10 28 35 "
test "$("$PROGRAM" explain force.rota | grep -c '^PC ')" = 5000

# Prints a roster whose codes are random numbers below $1.
random_roster() {
  awk -v codes="$1" 'BEGIN {
    for (row = 0; row <= 200; row++) {
      printf "%d", row
      for (day = 0; day < 1000; day++) printf ",%d", row ? rand() * codes : day
      printf "\n"
    }
  }'
}

# With no pattern to find, four codes take little more than their two bits a day.
random_roster 4 > noise.csv
round_trip noise
test "$(wc -c < noise.rota)" -lt 54000

# There are more different codes here than 16 bits can number.
random_roster 1000000 > codes.csv
round_trip codes

# A roster may have its names blanked out. This takes about a second, if the time is linear.
awk 'BEGIN { print "name,day"; for (row = 0; row < 400000; row++) print ",E" }' > nameless.csv
round_trip nameless
timeout 30 "$PROGRAM" explain nameless.rota --officer '' > diaries
test "$(grep -c rotation diaries)" = 400000
