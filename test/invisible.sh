#!/bin/sh
# Runs the built program, $PROGRAM, on a large file that's full of invisible characters.
set -eu

# Invisible characters change nothing, even 20 MB of them in one run.
awk -f "$(dirname "$0")/letters.awk" > letters.txt
shy=$(printf '\302\255')
{
  awk -v shy="$shy" 'BEGIN { for (i = 0; i < 10000000; i++) printf "%s", shy }'
  sed "s/o/o$shy/g" letters.txt
} > marked.txt
"$PROGRAM" -i -p 'good faith' letters.txt > plain
mv marked.txt letters.txt
"$PROGRAM" -i -p 'good faith' letters.txt | cmp plain -
