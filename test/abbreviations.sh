#!/bin/sh
# Runs the built program, $PROGRAM, with 2,000 phrases that each have an abbreviation.
set -eu

# This makes 32 MB of text. An abbreviation is often inside one of its words, but is never a word.
awk 'BEGIN {
  srand(1)
  for (w = 0; w < 20000; w++) {
    for (i = 0; i < 8; i++) words[w] = words[w] substr("abcdefgilmnoprsuw", 1 + int(rand() * 17), 1)
    if (w < 2000) print words[w] > "words"
  }
  for (line = 0; line < 400000; line++) {
    printf "the"
    for (i = 0; i < 7; i++) printf " %s", words[int(rand() * 20000)]
    print " to them that"
  }
}' > letters.txt

# Each search needs about a second.
ulimit -t 10
sed 's/.*/the &/' words > list
"$PROGRAM" -f list letters.txt > expected
test "$(grep -c '\[' expected)" -gt 10000
sed -E 's/(.).*(..)/&: \1\2/' words > table
"$PROGRAM" -s table -f list letters.txt > out
cmp expected out
