#!/bin/sh
# Tests what only the built program, $PROGRAM, can show. It runs in an empty folder.
set -eu

printf 'MODULE Linux x86_64 AA net\nFUNC 10 20 0 poll\n' > net.sym

# Bytes that aren't text pass through.
printf 'a\377\000b\r\nc' > log
"$PROGRAM" -s net.sym log > out
cmp log out

# Output that can't be written is an error.
if [ -w /dev/full ]; then
  code=0
  "$PROGRAM" -s net.sym log > /dev/full 2> err || code=$?
  [ "$code" = 3 ]
  grep -q 'the output is incomplete' err
fi

# A link to a folder of tables is skipped with a warning, whose advice works.
mkdir syms new
sed s/AA/BB/ net.sym > syms/net.sym
cp net.sym new
ln -s ../new syms/latest
printf '[cpu0 #1 r0 switch a]\n[cpu0 #2 r1 load net 0x1000 0x100 aa] 0x1010\n' > log
"$PROGRAM" -s syms log > out 2> err
grep -q 'symbols are for another build' out
[ "$(cat err)" = 'crashnames: syms/latest: skipped this link, which can be given with --symbols' ]
"$PROGRAM" -s syms -s syms/latest log > out 2> err
grep -q 'net!poll+0x0' out

# A reader that leaves ends the program quietly, even if its input is endless.
yes 2> /dev/null | { "$PROGRAM" -s net.sym 2> err || echo $? > code; } | head -n 1 > out
[ "$(cat code)" = 141 ]
[ ! -s err ]
