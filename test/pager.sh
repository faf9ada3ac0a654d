#!/bin/sh
# Runs the built program, $PROGRAM, on a real terminal with a real pager.
set -eu

if ! script -qec true /dev/null < /dev/null > /dev/null 2>&1; then
  echo "this needs util-linux's script, to make a terminal" > "$SKIP_FILE"
  exit 0
fi

# Runs the program on a terminal of 24 rows, or of the size in $2. The "pager" saves its input.
on_terminal() {
  TERM=xterm PAGER='cat > paged' script -qec "stty ${2:-rows 24 cols 80}; \"\$PROGRAM\" $1" \
    /dev/null < /dev/null | tr -d '\r' > screen
}

echo 'in good faith' > short.txt
on_terminal '-p good short.txt'
"$PROGRAM" -p good short.txt | diff - screen
test ! -e paged

awk 'BEGIN { for (i = 0; i < 5000; i++) print "in good faith" }' > long.txt
on_terminal '-p good long.txt'
"$PROGRAM" -p good long.txt | diff - paged
test ! -s screen

# A terminal that doesn't know its size gets the pager, however short the output.
on_terminal '-p good short.txt' 'rows 0 cols 0'
"$PROGRAM" -p good short.txt | diff - paged
test ! -s screen
