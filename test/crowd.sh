#!/bin/bash
# A class of 30 works through a round, all at once, while some of their draws are killed.
set -eu
export SWAPBOX="$PWD/box"

# One team is half of the class, so any draw between two of the others would spoil the round.
{ seq -f 's%g' -s , 1 15; seq -f 's%g' 16 30; } > roster
"$PROGRAM" open roster > /dev/null

# Each file is signed, so that the end can tell who read whose work.
be_student() {
  mkdir "$1"
  cd "$1"
  echo "work of $1" > work.txt
  sleep "0.$((RANDOM % 9))"
  "$PROGRAM" hand-in --anyway "$1" work.txt > /dev/null
  for _ in 1 2; do
    timeout --foreground -s KILL "0.00$((RANDOM % 9 + 1))" "$PROGRAM" draw "$1" &> /dev/null || true
    until "$PROGRAM" draw "$1" > drawn 2> refused; do
      [ $? = 3 ] && [ $SECONDS -lt 100 ] || { cat refused; exit 1; }
      sleep 0.1
    done

    number=$(sed -n "s/^You're reviewing copy \([0-9]*\),.*/\1/p" drawn)
    echo "$1 read the $(cat "copy-$number.txt")" > review.txt
    "$PROGRAM" hand-back --anyway "$1" "$number" review.txt > /dev/null
  done
}

students=()
for n in $(seq 30); do
  be_student "s$n" &
  students+=($!)
done
for student in "${students[@]}"; do wait "$student"; done

"$PROGRAM" status | grep -qx 'The round is complete.'
for n in $(seq 30); do
  [ "$(ls "s$n"/copy-* | wc -l)" = 2 ]

  # Two different students, both from the other half of the class, read this very work.
  readers=$("$PROGRAM" feedback "s$n" | sed -n "s/^    s\([0-9]*\) read the work of s$n\$/\1/p")
  [ "$(sort -u <<< "$readers" | wc -l)" = 2 ]
  for reader in $readers; do [ $((reader <= 15)) != $((n <= 15)) ]; done
done
