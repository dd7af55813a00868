#!/bin/sh
# Runs the built program on the demo film, over real sockets.
set -e
servers="$(dirname "$0")/../demo/servers.py"

python3 "$servers" "$PROGRAM" tide > report.txt
grep -qx '1 outdated, 1 too short, 1 ready, 1 unneeded' report.txt
grep -q 'wave  A002   extension of v1  20     1001..1008, 1061..1072$' report.txt
grep -q "j1   whale  A003   1001..1066  the shot isn't in the cut$" report.txt

python3 "$servers" "$PROGRAM" tide --since r41 > report.txt
grep -q 'wave   ready          too short  v1          1001..1008, 1061..1072  -      -$' report.txt
grep -qx '4 changed shots, 46 new frames to order' report.txt

python3 "$servers" "$PROGRAM" tide --reel reel2 > report.txt
grep -qx 'tide, revision r42: reel2 only, 8 spare frames at each end' report.txt
grep -qx '1 outdated' report.txt

status=0
python3 "$servers" "$PROGRAM" tide --revision r1 > report.txt 2> errors.txt || status=$?
test "$status" = 1
test ! -s report.txt
grep -q "can't read revision r1 of tide" errors.txt

# A report that can't be written is a failure too.
if test -w /dev/full; then
  status=0
  python3 "$servers" "$PROGRAM" tide > /dev/full 2> errors.txt || status=$?
  test "$status" = 1
  grep -q "the report was lost" errors.txt
fi
