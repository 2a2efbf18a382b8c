#!/bin/sh
# Runs the built program, $PROGRAM, on the example.
set -eu
here=$(dirname "$0")

"$PROGRAM" report "$here/../example" > out
diff "$here/example-report.txt" out

code=0
"$PROGRAM" report missing 2> err || code=$?
test "$code" = 2
grep -q 'no such file or folder' err

# A full disk mustn't pass for a finished export.
if test -w /dev/full; then
  code=0
  "$PROGRAM" blocks "$here/../example" > /dev/full 2> err || code=$?
  test "$code" = 3
  grep -q 'output was lost' err
fi
