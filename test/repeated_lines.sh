#!/bin/sh
# Runs the built program, $PROGRAM, with a table that has a line for each old spelling that's met.
set -eu

# This makes 29 MB of text, in which a few words are very frequent, and 300 of its phrases.
awk 'BEGIN {
  srand(1)
  for (rank = 1; rank <= 20000; rank++)
    for (size = 3 + int(rand() * 7); size > 0; size--)
      words[rank] = words[rank] substr("abcdefgilmnoprsuw", 1 + int(rand() * 17), 1)
  for (i = 0; i < 4000000; i++) {
    word = words[int(20000 ^ rand())]
    old = rand() < 0.3 ? word "e" : word
    printf "%s%s", old, i % 10 < 9 ? " " : "\n"
    if (i < 30000 && old != word) print word ": " old > "table"
    if (i < 3000000 && i % 10000 < 3) printf "%s%s", word, i % 10000 < 2 ? " " : "\n" > "list"
  }
}' > letters.txt
sort -u table > unique

# Each search needs a few seconds at most.
ulimit -t 20
"$PROGRAM" -s unique -f list letters.txt > expected
test "$(grep -c ' occurrences*)$' expected)" -gt 250
"$PROGRAM" -s table -s table -f list letters.txt > out
cmp expected out
