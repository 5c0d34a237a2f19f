#!/bin/sh
# Tries what only the real system shows: modes, times, pipes and locks. It runs the built program,
# $PROGRAM, in an empty folder.
set -eu
export SWAPBOX="$PWD/box"

printf 'Ann Lee\nBob\nCy\n' > roster
"$PROGRAM" open roster | grep -q '3 students in 3 teams'

# Other logins can't look in the box.
[ "$(stat -c %a box)" = 700 ]

# Work may come through a pipe.
printf 'print(0)\n' | "$PROGRAM" hand-in 'ann lee' /dev/stdin > /dev/null

# Of ten different files that are handed in at once under one name, just one is kept.
"$PROGRAM" --box race open roster > /dev/null
for n in $(seq 10); do
  echo "print($n)" > "try-$n.py"
  "$PROGRAM" --box race hand-in Cy "try-$n.py" >> answers 2>&1 &
done
wait
[ "$(grep -c 'is handed in\.' answers)" = 1 ]
[ "$(grep -c 'already there' answers)" = 9 ]
[ "$(ls race/files | wc -l)" = 1 ]

# A copy has the original's bytes, but not its name or its time.
printf 'print(1)\n\377\000' > bob_sort.py
touch -d 2020-01-01 bob_sort.py
"$PROGRAM" hand-in Bob bob_sort.py > /dev/null
"$PROGRAM" draw 'Ann Lee' | grep -qF "swapbox hand-back 'Ann Lee' 1 FILE"
cmp bob_sort.py copy-1.py
[ copy-1.py -nt bob_sort.py ]

# While another process has the lock, a draw waits and a reader doesn't.
exec 9< box/lock
flock 9
"$PROGRAM" draw Bob 9<&- > drawn &
waiter=$!
sleep 1
"$PROGRAM" status | grep -q 'under way: 1'
flock -u 9
wait "$waiter"
grep -q 'copy 2' drawn

# The box and the work may be reached by links from the student's folder.
mkdir home
cd home
ln -s ../box shared
ln -s ../bob_sort.py linked.py
"$PROGRAM" --box shared hand-in Cy linked.py > /dev/null
"$PROGRAM" --box shared draw 'Ann Lee' > /dev/null
cmp linked.py copy-1.py
