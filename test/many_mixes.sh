#!/bin/sh
# Runs the built program, $PROGRAM, on phrases that have far too many mixes to list: first with a
# different mix on each line, and then with mixes that all lie within one another.
set -eu

# Twelve words with ten spellings each make three trillion mixes, and each line has a different one.
# The table also has 100,000 other words.
phrase='one two three four five six seven eight nine ten eleven twelve'
awk -v phrase="$phrase" 'BEGIN {
  split(phrase, words)
  for (w = 1; w <= 12; w++) for (s = 0; s < 10; s++) print words[w] ": " words[w] s > "table"
  for (i = 0; i < 100000; i++) {
    print "word" i ": other" i > "table"
    digits = sprintf("%06d%06d", i, i)
    for (w = 1; w <= 12; w++) printf "%s%s%s", words[w], substr(digits, w, 1), w < 12 ? " " : "\n"
  }
}' > mixes.txt
"$PROGRAM" -s table --whole-words --tally -w 0 -p "$phrase" mixes.txt > out
test "$(head -n 1 out)" = "$phrase (100,000 occurrences)"
sed -n 's/^  = \(.*\) (1)$/\1/p' out | cmp mixes.txt -
sed -n 's/^  mixes.txt:.*\[\(.*\)\]$/\1/p' out | cmp mixes.txt -

# Here countless mixes match at every place, and all lie within the first.
echo 'so: so so, so so so, so so so so, so so so so so, so so so so so so' > table
awk 'BEGIN { for (i = 0; i < 72; i++) print "so" }' > so.txt
"$PROGRAM" -s table -p 'so so so so so so so so so so so so' so.txt > out
test "$(head -n 1 out)" = 'so so so so so so so so so so so so (1 occurrence)'
