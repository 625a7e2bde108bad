#!/bin/sh
# Packs ten years of a large force with the built program, $PROGRAM, and then some awkward rosters.
set -eu

round_trip() {
  "$PROGRAM" pack "$1.csv" "$1.rota" 2> "$1.summary"
  "$PROGRAM" unpack "$1.rota" | cmp - "$1.csv"
}

"$PROGRAM" invent --officers 5000 --days 3653 > force.csv
round_trip force
test "$(wc -c < force.rota)" -lt 900000

# The five rotations that the force was invented with come first.
lengths=$(sed -n '6,10p' force.summary | awk '{ print $2 }' | sort -n | tr '\n' ' ')
test "$lengths" = "7 8 10 28 35 "
test "$("$PROGRAM" explain force.rota | grep -c '^PC ')" = 5000

# Prints a roster whose codes are random numbers below $1.
random_roster() {
  awk -v codes="$1" 'BEGIN {
    for (row = 0; row <= 200; row++) {
      printf "%d", row
      for (day = 0; day < 1000; day++) printf ",%d", row ? rand() * codes : day
      printf "\n"
    }
  }'
}

# With no pattern to find, four codes take little more than their two bits a day.
random_roster 4 > noise.csv
round_trip noise
test "$(wc -c < noise.rota)" -lt 54000

# There are more different codes here than 16 bits can number.
random_roster 1000000 > codes.csv
round_trip codes

# No command's time grows with the square of the officers or of the days, even if the names are
# blanked out. Each takes a second or two. Officers come in pairs, who swap on one day in twenty.
nameless_roster() {
  awk -v officers="$1" -v days="$2" 'BEGIN {
    for (row = -1; row < officers; row++) {
      for (day = 0; day < days; day++) {
        if (row % 2 == 0) is_swapped[day] = rand() < 0.05
        printf ",%d", (row + 2 + day + is_swapped[day]) % 2
      }

      printf "\n"
    }
  }'
}

for shape in '400000 1' '2 400000'; do
  nameless_roster $shape > nameless.csv
  timeout 30 "$PROGRAM" pack nameless.csv nameless.rota 2> summary
  timeout 30 "$PROGRAM" unpack nameless.rota | cmp - nameless.csv
  timeout 30 "$PROGRAM" explain nameless.rota > account
  timeout 30 "$PROGRAM" explain nameless.rota --officer '' > diaries
  test "$(grep -c rotation diaries)" -ge "${shape% *}"
done

# Nor does it grow with the square of a posting's length. Two officers on opposite days of one
# rotation are posted opposite ways for half of the roster.
awk 'BEGIN {
  for (row = -1; row < 2; row++) {
    for (day = 0; day < 1000000; day++) {
      is_posted = 250000 <= day && day < 750000
      printf ",%d", (row + 2 + (is_posted ? 0 : day)) % 2
    }

    printf "\n"
  }
}' > posted.csv
timeout 30 "$PROGRAM" pack posted.csv posted.rota 2> summary
timeout 30 "$PROGRAM" unpack posted.rota | cmp - posted.csv
grep -q '^0 changes of rotation, and 0 swaps$' summary
