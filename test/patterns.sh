#!/bin/sh
# Checks the patterns that the built program, $PROGRAM, finds in large forces.
set -eu

# Prints $1 teams of $2, who each keep to their own $3 weeks of early and late shifts for five years.
teams_roster() {
  awk -v teams="$1" -v size="$2" -v weeks="$3" 'BEGIN {
    for (day = 0; day < 1826; day++) printf ",%d", day
    for (team = 0; team < teams; team++) {
      for (week = 0; week < weeks; week++) shift[week] = rand() < 0.5 ? "E" : "L"
      for (line = 0; line < size; line++) {
        printf "\nT%d-%d", team, line
        for (day = 0; day < 1826; day++) {
          printf ",%s", day % 7 < 5 ? shift[(int(day / 7) + line) % weeks] : "R"
        }
      }
    }

    printf "\n"
  }'
}

for shape in '100 12 12' '25 10 26' '500 3 52'; do
  teams_roster $shape > teams.csv
  timeout 60 "$PROGRAM" pack teams.csv teams.rota 2> summary
  grep -q '^0 changes of rotation, and 0 swaps$' summary
  test "$(grep -c -e '^exception' -e 'listed' summary)" = 0
done

# Officers who pick their own blocks of shifts for twenty years have no pattern, and pack quickly.
awk 'BEGIN {
  for (day = 0; day < 7305; day++) printf ",%d", day
  for (officer = 0; officer < 2000; officer++) {
    printf "\n%d", officer
    left = 0
    for (day = 0; day < 7305; day++) {
      if (left == 0) {
        code = day > 0 && code != "R" ? "R" : substr("ELND", 1 + int(rand() * 4), 1)
        left = 2 + int(rand() * (code == "R" ? 2 : 4))
      }

      printf ",%s", code
      left--
    }
  }

  printf "\n"
}' > free.csv
timeout 60 "$PROGRAM" pack free.csv free.rota 2> summary
grep -q '^0 changes of rotation, and 0 swaps$' summary
"$PROGRAM" pack free.csv plain.rota --max-cycle 1 2> summary
test "$(wc -c < free.rota)" -le $(($(wc -c < plain.rota) * 101 / 100))
