#!/bin/sh
# Runs the built program, $PROGRAM, on a 22 MB file with half a million occurrences.
set -eu

# Every pair of lines has each phrase once. The two overlap, and both span the line break.
awk -f "$(dirname "$0")/letters.awk" > letters.txt
"$PROGRAM" -i -w 5 -p 'the common good faith' -p 'good faith obliges' letters.txt > out
cat > expected <<'END'
the common good faith (250,000 occurrences)
  letters.txt:1       d to [The Common Good faith] obli
  letters.txt:499999  d to [The Common Good faith] obli

good faith obliges (250,000 occurrences)
  letters.txt:1       mmon [Good faith obliges] me t
  letters.txt:499999  mmon [Good faith obliges] me t
END
sed -n '1,2p; 250001,250004p; 500003,$p' out | diff expected -
