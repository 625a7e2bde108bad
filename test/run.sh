#!/bin/sh
# Tries the built program, $PROGRAM, with real pipes and redirections. It runs in an empty folder.
set -eu

"$PROGRAM" invent --officers 20 --days 100 > roster.csv
test "$(wc -l < roster.csv)" = 21
"$PROGRAM" pack roster.csv roster.rota 2> summary
"$PROGRAM" unpack roster.rota | cmp - roster.csv
grep -q '^20 officers over 100 days' summary

# The summary stays out of a pipeline.
"$PROGRAM" pack - /dev/stdout < roster.csv 2> summary | "$PROGRAM" unpack - | cmp - roster.csv

# The input isn't replaced, even when it's given as standard input.
cp roster.csv before.csv
code=0
"$PROGRAM" pack - roster.csv < roster.csv 2> message || code=$?
test "$code" = 2
cmp roster.csv before.csv

# Nor is it replaced under another name, by either command.
refused() {
  code=0
  "$PROGRAM" "$@" 2> message || code=$?
  test "$code" = 2
  grep -q 'the output would replace the input' message
}

cp roster.rota before.rota
for kind in csv rota; do
  ln -s "roster.$kind" "soft.$kind"
  ln "roster.$kind" "hard.$kind"
done

for link in soft hard; do
  refused pack roster.csv "$link.csv"
  refused pack "$link.csv" roster.csv
  refused unpack roster.rota -o "$link.rota"
  refused unpack "$link.rota" -o roster.rota
done

refused unpack - -o roster.rota < roster.rota
cmp roster.csv before.csv
cmp roster.rota before.rota

# However the shell hands over the input, and wherever the output goes, the input is left as it was.
for input in 'own' '- < own' '- <> own' '/dev/stdin < own' '- <&3'; do
  for command in 'pack INPUT own' 'pack INPUT /dev/stdout >> own' 'unpack INPUT -o own' \
    'unpack INPUT >> own' 'unpack INPUT 1<> own' 'explain INPUT >> own' 'absences INPUT >> own'; do
    case $command in pack*) before=before.csv ;; *) before=before.rota ;; esac
    cp "$before" own
    line="${command%INPUT*}$input${command#*INPUT}"
    echo "trying $line"

    # Some of descriptor 3 has been read already.
    exec 3< own
    dd bs=1 count=1 <&3 > /dev/null 2>&1
    eval "refused $line"
    cmp own "$before"
  done
done

# Other files on those streams are fine, and so is a device that's on both.
"$PROGRAM" pack - other.rota <> roster.csv 2> summary
"$PROGRAM" unpack - <> other.rota > other.csv
cmp other.csv before.csv
"$PROGRAM" unpack - <> /dev/null >&0 2> message || grep -q "isn't a packed roster" message

# Another roster isn't replaced under any name, even while a stream is redirected to it.
cp before.csv second.csv
ln -s second.csv soft
ln second.csv hard
for output in second.csv soft hard 'second.csv >> second.csv' '/dev/fd/3 3>> second.csv' \
  '/dev/stdin < second.csv'; do
  echo "trying $output"
  code=0
  eval "\"\$PROGRAM\" pack roster.csv $output" 2> message || code=$?
  test "$code" = 2
  grep -q "^rota: ${output%% *}: it isn't a packed roster" message
  cmp second.csv before.csv
done

# A link to a packed file or to nothing is written through, and so are streams and devices.
"$PROGRAM" invent --officers 1 --days 1 | "$PROGRAM" pack - older.rota 2> summary
for target in older.rota missing.rota; do
  ln -s "$target" "to-$target"
  "$PROGRAM" pack roster.csv "to-$target" 2> summary
  cmp "$target" before.rota
done

"$PROGRAM" pack roster.csv /dev/null 2> summary
"$PROGRAM" pack roster.csv /dev/stdout >> second.csv 2> summary
cat before.csv before.rota | cmp - second.csv
