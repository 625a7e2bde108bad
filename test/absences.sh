#!/bin/sh
# Packs and reports the absences of a large force with the built program, $PROGRAM.
set -eu

"$PROGRAM" invent --officers 2000 --days 3653 > force.csv

# Makes the force's leave and sickness skip every sixth and seventh day, and names the codes. Each
# officer's totals are then the roster's own counts.
awk -F, -v OFS=, 'NR > 1 {
  for (day = 2; day <= NF; day++) if (day % 7 < 2 && ($day == "AL" || $day == "SL")) $day = "R"
} { print }' force.csv > absent.csv
"$PROGRAM" pack absent.csv absent.rota --absence SL --absence AL --rest R 2> summary
"$PROGRAM" unpack absent.rota | cmp - absent.csv
awk -F, 'NR > 1 {
  sick = leave = 0
  for (day = 2; day <= NF; day++) { sick += $day == "SL"; leave += $day == "AL" }
  if (sick) print $1 ",SL," sick
  if (leave) print $1 ",AL," leave
}' absent.csv > counted
"$PROGRAM" absences absent.rota --totals | sed 1d | cut -d, -f1,2,4 | cmp - counted

# With one such day in twenty spelled another way, the report is the same, the spellings are
# restored, and each takes under two bytes.
awk -F, -v OFS=, 'NR > 1 {
  for (day = 2; day <= NF; day++) {
    if ($day == "AL" && rand() < 0.05) $day = rand() < 0.5 ? "A/L" : "al"
    if ($day == "SL" && rand() < 0.05) $day = "Sick"
  }
} { print }' absent.csv > typed.csv
"$PROGRAM" pack typed.csv typed.rota --absence SL --absence AL --rest R \
  --alias A/L=AL --alias al=AL --alias Sick=SL 2> summary
"$PROGRAM" unpack typed.rota | cmp - typed.csv
"$PROGRAM" absences absent.rota > report
"$PROGRAM" absences typed.rota | cmp - report
strays=$(grep -oE ',(A/L|al|Sick)' typed.csv | wc -l)
test "$(wc -c < typed.rota)" -lt $(($(wc -c < absent.rota) + 2 * strays))

# The force's own leave is written over its rest days, so naming the codes changes little.
"$PROGRAM" pack force.csv force.rota 2> summary
"$PROGRAM" pack force.csv named.rota --absence SL --absence AL --rest R 2> summary
test "$(wc -c < named.rota)" -lt $(($(wc -c < force.rota) * 101 / 100))

# Time doesn't grow with the square of an absence that has thousands of changes inside it. The
# search takes time for each track too, so it's kept from fitting long cycles to those changes.
awk 'BEGIN {
  for (day = 0; day < 1000000; day++) printf ",%d", day
  printf "\n"
  for (day = 0; day < 1000000; day++) {
    if (day % 100 == 0) offset += 1 + int(rand() * 6)
    printf ",%s", (day + offset) % 7 < 2 ? "R" : day < 100 ? "D" : "SK"
  }

  printf "\n"
}' > sick.csv
timeout 30 "$PROGRAM" pack sick.csv sick.rota --absence SK --rest R --max-cycle 7 2> summary
timeout 30 "$PROGRAM" unpack sick.rota | cmp - sick.csv
timeout 30 "$PROGRAM" explain sick.rota --officer '' > diaries
test "$(grep -c rotation diaries)" -gt 2000
test "$(sed -n '/ SK for /,$p' diaries | grep -c ' for ')" = 1
test "$(timeout 30 "$PROGRAM" absences sick.rota | wc -l)" = 2
