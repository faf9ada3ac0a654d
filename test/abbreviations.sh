#!/bin/sh
# Runs the built program, $PROGRAM, with 2,000 phrases that each have an abbreviation.
set -eu

# This makes 32 MB of text. An abbreviation is often inside one of its words, but is never a word.
awk 'BEGIN {
  srand(1)
  for (w = 0; w < 20000; w++) {
    for (i = 0; i < 8; i++) words[w] = words[w] substr("abcdefgilmnoprsuw", 1 + int(rand() * 17), 1)
    if (w < 2000) print words[w] > "words"
  }
  for (line = 0; line < 400000; line++) {
    printf "the"
    for (i = 0; i < 7; i++) printf " %s", words[int(rand() * 20000)]
    print line % 2 ? " to them that" : " Lordshippe"
  }
}' > letters.txt

# Each search needs about a second, however short the abbreviations are, and wherever they stand. In
# the last shape, the longest word is the frequent one.
ulimit -t 10
for shape in 'the &' '& to them' 'to them that the &' '&' '& Lordshippe'; do
  sed "s/.*/$shape/" words > list
  "$PROGRAM" -w 0 -f list letters.txt > expected
  test "$(grep -c '\[' expected)" -gt 10000
  for size in 3 2 1; do
    echo "'$shape', with abbreviations of size $size"
    sed -E "s/(.{$size}).*/&: \\1/" words > table
    echo 'Lordshippe: Lp' >> table
    "$PROGRAM" -w 0 -s table -f list letters.txt > out
    cmp expected out
  done
done
