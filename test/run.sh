#!/bin/sh
# Runs the built program, $PROGRAM, on the example.
set -eu
examples=$(dirname "$0")/../examples

"$PROGRAM" "$examples/alder.json" > out
diff "$examples/alder.txt" out

code=0
"$PROGRAM" missing 2> err || code=$?
test "$code" = 2
grep -q 'no such file or folder' err
