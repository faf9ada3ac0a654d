# Prints 22 MB of letters, for the scripts that need a large file. It has 250,000 pairs of lines.
BEGIN {
  for (i = 0; i < 250000; i++) {
    print "I remain, Sir, a friend to The Common Good"
    print "faith obliges me to say “so” in a café."
  }
}
