#!/bin/sh
# Tests the output and exit codes of the built program, $PROGRAM. It runs in an empty folder.
set -eu

example=$(dirname "$0")/../example

"$PROGRAM" "$example/lactations.csv" "$example/tests.csv" > out
diff "$example/report.txt" out

"$PROGRAM" --rank milk "$example/milking/lactations.csv" "$example/milking/tests.csv" > out
diff "$example/milking/ranking.txt" out

code=0
"$PROGRAM" "$example/lactations.csv" missing.csv 2> err || code=$?
[ "$code" = 2 ]
grep -q 'no such file or folder' err

if [ -e /dev/full ]; then
  code=0
  "$PROGRAM" "$example/lactations.csv" "$example/tests.csv" > /dev/full 2> err || code=$?
  [ "$code" = 3 ]
  grep -q 'the output is incomplete' err
fi
