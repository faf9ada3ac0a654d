#!/bin/sh
# Runs the built program, $PROGRAM, on what a simulated disk doesn't have: pipes, and real links.
set -eu

# A link is the same file, but each pipe is a file of its own.
echo 'x in a file' > letter
ln letter hard
ln -s letter soft
echo 'x in a pipe' | {
  echo 'x in another' | "$PROGRAM" -p x soft /dev/fd/3 hard /dev/fd/0 letter > out
} 3<&0
diff - out <<'END'
x (3 occurrences)
  soft:1       [x] in a file
  /dev/fd/3:1  [x] in a pipe
  /dev/fd/0:1  [x] in another
END

# A phrase that isn't UTF-8 could never match, so it's refused.
status=0
"$PROGRAM" -p "$(printf 'caf\351')" letter > out 2> errors || status=$?
test "$status" = 2
test ! -s out
grep -q "a phrase isn't UTF-8" errors
