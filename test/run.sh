#!/bin/sh
# Tries the built program, $PROGRAM. It runs in an empty folder.
set -eu

"$PROGRAM" invent --officers 20 --days 100 > roster.csv
test "$(wc -l < roster.csv)" = 21
"$PROGRAM" pack roster.csv roster.rota
"$PROGRAM" unpack roster.rota | cmp - roster.csv
