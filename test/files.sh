#!/bin/sh
# Runs the built program, $PROGRAM, on what a simulated disk doesn't have: pipes, and real links.
set -eu

# A link is the same file, but each pipe is a file of its own.
echo 'x in a file' > letter
ln letter hard
ln -s letter soft
echo 'x in a pipe' | {
  echo 'x in another' | "$PROGRAM" -p x soft /dev/fd/3 hard /dev/fd/0 letter > out
} 3<&0
diff - out <<'END'
x (3 occurrences)
  soft:1       [x] in a file
  /dev/fd/3:1  [x] in a pipe
  /dev/fd/0:1  [x] in another
END

# A disk gives a replaced file's inode to the next new file. A rename does that on any disk, while
# the pipe holds the program between the two letters.
echo 'x from Ann' > ann
echo 'x from Ben' > ben
mkfifo pause
"$PROGRAM" -p x ann pause ben > out &
{
  mv ann ben
  echo 'x from Ann' > ann
  echo 'x from Ben' > ben
} > pause
wait $!
diff - out <<'END'
x (2 occurrences)
  ann:1  [x] from Ann
  ben:1  [x] from Ben
END

# A phrase that isn't UTF-8 could never match, so it's refused.
status=0
"$PROGRAM" -p "$(printf 'caf\351')" letter > out 2> errors || status=$?
test "$status" = 2
test ! -s out
grep -q "a phrase isn't UTF-8" errors
