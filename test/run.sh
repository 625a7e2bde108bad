#!/bin/sh
# Tries the built program, $PROGRAM, with real pipes and redirections. It runs in an empty folder.
set -eu

"$PROGRAM" invent --officers 20 --days 100 > roster.csv
test "$(wc -l < roster.csv)" = 21
"$PROGRAM" pack roster.csv roster.rota 2> summary
"$PROGRAM" unpack roster.rota | cmp - roster.csv
grep -q '^20 officers over 100 days' summary

# The summary stays out of a pipeline.
"$PROGRAM" pack - /dev/stdout < roster.csv 2> summary | "$PROGRAM" unpack - | cmp - roster.csv

# The input isn't replaced, even when it's given as standard input.
cp roster.csv before.csv
code=0
"$PROGRAM" pack - roster.csv < roster.csv 2> message || code=$?
test "$code" = 2
cmp roster.csv before.csv

# Nor is it replaced under another name, by either command.
refused() {
  code=0
  "$PROGRAM" "$@" 2> message || code=$?
  test "$code" = 2
  grep -q 'the output would replace the input' message
}

cp roster.rota before.rota
for kind in csv rota; do
  ln -s "roster.$kind" "soft.$kind"
  ln "roster.$kind" "hard.$kind"
done

for link in soft hard; do
  refused pack roster.csv "$link.csv"
  refused pack "$link.csv" roster.csv
  refused unpack roster.rota -o "$link.rota"
  refused unpack "$link.rota" -o roster.rota
done

refused unpack - -o roster.rota < roster.rota
cmp roster.csv before.csv
cmp roster.rota before.rota

# Standard input is still the roster's file if it's open for writing too.
refused pack - roster.csv <> roster.csv
cmp roster.csv before.csv
