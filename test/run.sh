#!/bin/sh
# Tests what only the built program, $PROGRAM, can show. It runs in an empty folder.
set -eu

printf 'MODULE Linux x86_64 AA net\nFUNC 10 20 0 poll\n' > net.sym

# Bytes that aren't text pass through.
printf 'a\377\000b\r\nc' > log
"$PROGRAM" -s net.sym log > out
cmp log out

# Output that can't be written is an error.
if [ -w /dev/full ]; then
  code=0
  "$PROGRAM" -s net.sym log > /dev/full 2> err || code=$?
  [ "$code" = 3 ]
  grep -q 'the output is incomplete' err
fi

# A reader that leaves ends the program quietly, even if its input is endless.
yes 2> /dev/null | { "$PROGRAM" -s net.sym 2> err || echo $? > code; } | head -n 1 > out
[ "$(cat code)" = 141 ]
[ ! -s err ]
