#!/bin/sh
# Plays a round through the built program, $PROGRAM. It runs in an empty folder.
set -eu
export SWAPBOX="$PWD/box"

printf 'Ann, Bob\nCy\nDee\n' > roster
"$PROGRAM" open roster | grep -q '4 students in 3 teams'

# Other logins can't look in the box.
[ "$(stat -c %a box)" = 700 ]
