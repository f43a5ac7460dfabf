#!/bin/sh
# Runs the built program, $PROGRAM, on the examples.
set -eu
examples=$(dirname "$0")/../examples

"$PROGRAM" "$examples/alder.json" > out
diff "$examples/alder.txt" out
"$PROGRAM" "$examples/cedar.json" > out
diff "$examples/cedar.txt" out

# README.md shows the top of Alder Avenue's report, indented.
sed -n '/^    Alder Avenue$/,/^[^ ]/p' "$examples/../README.md" | sed '$d; s/^    //' > shown
test -s shown
head -n "$(wc -l < shown)" "$examples/alder.txt" | diff - shown

code=0
"$PROGRAM" missing 2> err || code=$?
test "$code" = 2
grep -q 'no such file or folder' err

# Sheets that were cut short mustn't pass for a plan.
if test -w /dev/full; then
  code=0
  "$PROGRAM" "$examples/alder.json" > /dev/full 2> err || code=$?
  test "$code" = 3
  grep -q 'the output is incomplete' err
fi
