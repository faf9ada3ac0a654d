#!/bin/sh
# Runs the built program, $PROGRAM, with --join-hyphens: first on a large file with over a
# million breaks, and then on one word with a million.
set -eu

# Breaking three words in every pair of lines changes no count, and each row has its own line.
awk -f "$(dirname "$0")/letters.awk" > letters.txt
awk '{
  sub(/Common Good/, "Com-\n  mon Go-\nod")
  sub(/obliges/, "ob¬ \r\nli-\nges")
  print
}' letters.txt > broken.txt
"$PROGRAM" --join-hyphens --tally -i -w 5 -p 'the common good faith obliges' broken.txt > out
cat > expected <<'END'
the common good faith obliges (250,000 occurrences)
  = The Common Good faith obliges (250,000)
  broken.txt:1        d to [The Common Good faith obliges] me t
  broken.txt:1499995  d to [The Common Good faith obliges] me t
END
sed -n '1,3p; 250002,$p' out | diff expected -

# The work for each break mustn't depend on the length of its word, even if its letters compose.
awk 'BEGIN { for (i = 0; i < 500000; i++) print "\341\204\222-\n\341\205\241-" }' > word.txt
"$PROGRAM" --join-hyphens -w 0 -p '하' word.txt > out
test "$(head -n 1 out)" = '하 (500,000 occurrences)'
test "$(tail -n 1 out)" = '  word.txt:999999  [하]'
