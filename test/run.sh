#!/bin/sh
# Tests what only the built program, $PROGRAM, can show. It runs in an empty folder.
set -eu

# Bytes that aren't text pass through.
printf 'a\377\000b\r\nc' > log
"$PROGRAM" log > out
cmp log out

# Output that can't be written is an error.
if [ -w /dev/full ]; then
  code=0
  "$PROGRAM" log > /dev/full 2> err || code=$?
  [ "$code" = 3 ]
  grep -q 'the output is incomplete' err
fi
