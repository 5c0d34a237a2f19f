#!/bin/sh
# Another process keeps the real lock for longer than a draw waits. This takes 30 seconds.
set -eu
export SWAPBOX="$PWD/box"

printf 'Ann\nBob\nCy\n' > roster
"$PROGRAM" open roster > /dev/null
echo 'print(1)' > work.py
for name in Ann Bob; do "$PROGRAM" hand-in "$name" work.py > /dev/null; done
cp -R box box-before

exec 9< box/lock
flock 9
started=$(date +%s)
code=0
"$PROGRAM" draw Ann 9<&- > drawn 2> refused || code=$?
[ "$code" = 3 ]
[ $(($(date +%s) - started)) -ge 30 ]
grep -q 'Try again' refused
[ ! -s drawn ]
[ ! -e copy-1.py ]
diff -r box box-before

flock -u 9
"$PROGRAM" draw Ann | grep -q 'copy 1,'
