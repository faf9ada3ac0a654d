#!/bin/sh
# Runs the built program, $PROGRAM, on a 20 MB collection, and on a file that's one long line.
set -eu

# Every pair of lines has each phrase once. The two overlap, and both span the line break.
awk 'BEGIN { for (i = 0; i < 250000; i++) {
  print "I remain, Sir, a friend to The Common Good"
  print "faith obliges me to say “so” in a café."
} }' > letters.txt

"$PROGRAM" -i -w 5 -p 'the common good faith' -p 'good faith obliges' letters.txt > out
cat > expected <<'END'
the common good faith (250,000 occurrences)
  letters.txt:1       d to [The Common Good faith] obli
  letters.txt:499999  d to [The Common Good faith] obli

good faith obliges (250,000 occurrences)
  letters.txt:1       mmon [Good faith obliges] me t
  letters.txt:499999  mmon [Good faith obliges] me t
END
sed -n '1,2p; 250001,250004p; 500003,$p' out | diff expected -

# Twelve words with ten spellings each make three trillion mixes, and each line has a different one.
# The table also has 100,000 other words.
phrase='one two three four five six seven eight nine ten eleven twelve'
awk -v phrase="$phrase" 'BEGIN {
  split(phrase, words)
  for (w = 1; w <= 12; w++) for (s = 0; s < 10; s++) print words[w] ": " words[w] s > "table"
  for (i = 0; i < 100000; i++) {
    print "word" i ": other" i > "table"
    digits = sprintf("%06d%06d", i, i)
    for (w = 1; w <= 12; w++) printf "%s%s%s", words[w], substr(digits, w, 1), w < 12 ? " " : "\n"
  }
}' > mixes.txt
"$PROGRAM" -s table --whole-words --tally -w 0 -p "$phrase" mixes.txt > out
test "$(head -n 1 out)" = "$phrase (100,000 occurrences)"
sed -n 's/^  = \(.*\) (1)$/\1/p' out | cmp mixes.txt -
sed -n 's/^  mixes.txt:.*\[\(.*\)\]$/\1/p' out | cmp mixes.txt -

# Here countless mixes match at every place, and all lie within the first.
echo 'so: so so, so so so, so so so so, so so so so so, so so so so so so' > table
awk 'BEGIN { for (i = 0; i < 72; i++) print "so" }' > so.txt
"$PROGRAM" -s table -p 'so so so so so so so so so so so so' so.txt > out
test "$(head -n 1 out)" = 'so so so so so so so so so so so so (1 occurrence)'

# The work for each occurrence mustn't depend on the length of its line.
head -c 500000 /dev/zero | tr '\0' a > line.txt
"$PROGRAM" -p aa line.txt > out
test "$(grep -c -F '[aa]' out)" = 499999

# Breaking three words in every pair of lines changes no count, and each row has its own line.
awk '{
  sub(/Common Good/, "Com-\n  mon Go-\nod")
  sub(/obliges/, "ob¬ \r\nli-\nges")
  print
}' letters.txt > broken.txt
"$PROGRAM" --join-hyphens --tally -i -w 5 -p 'the common good faith obliges' broken.txt > out
cat > expected <<'END'
the common good faith obliges (250,000 occurrences)
  = The Common Good faith obliges (250,000)
  broken.txt:1        d to [The Common Good faith obliges] me t
  broken.txt:1499995  d to [The Common Good faith obliges] me t
END
sed -n '1,3p; 250002,$p' out | diff expected -

# Nor may the work for each break depend on the length of its word, even if its letters compose.
awk 'BEGIN { for (i = 0; i < 500000; i++) print "\341\204\222-\n\341\205\241-" }' > word.txt
"$PROGRAM" --join-hyphens -w 0 -p '하' word.txt > out
test "$(head -n 1 out)" = '하 (500,000 occurrences)'
test "$(tail -n 1 out)" = '  word.txt:999999  [하]'

# Invisible characters change nothing, even 20 MB of them in one run.
shy=$(printf '\302\255')
{
  awk -v shy="$shy" 'BEGIN { for (i = 0; i < 10000000; i++) printf "%s", shy }'
  sed "s/o/o$shy/g" letters.txt
} > marked.txt
"$PROGRAM" -i -p 'good faith' letters.txt > plain
mv marked.txt letters.txt
"$PROGRAM" -i -p 'good faith' letters.txt | cmp plain -

# A NUL byte is noticed at the very end.
printf '\000' >> letters.txt
status=0
"$PROGRAM" -p 'good faith' letters.txt > out 2> errors || status=$?
test "$status" = 1
test ! -s out
grep -q '"letters.txt": it has a NUL byte' errors
