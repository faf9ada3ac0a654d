#!/bin/sh
# Runs the built program, $PROGRAM, on a file that's one long line.
set -eu

# The work for each occurrence mustn't depend on the length of its line.
head -c 500000 /dev/zero | tr '\0' a > line.txt
"$PROGRAM" -p aa line.txt > out
test "$(grep -c -F '[aa]' out)" = 499999
