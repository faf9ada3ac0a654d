#!/bin/sh
# Runs the built program, $PROGRAM, on a 66 MB file whose only NUL byte is at the very end.
set -eu

awk -f "$(dirname "$0")/letters.awk" > letters.txt
cat letters.txt letters.txt letters.txt > long.txt
printf '\000' >> long.txt
status=0
"$PROGRAM" -p 'good faith' long.txt > out 2> errors || status=$?
test "$status" = 1
test ! -s out
grep -q '"long.txt": it has a NUL byte' errors
