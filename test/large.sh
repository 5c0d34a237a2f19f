#!/bin/sh
# A lecture course of 1,000, in the layout that makes a draw slowest: one team is half of the class
# and hasn't handed in, so every work in the box has to be tried and turned down.
set -eu
export SWAPBOX="$PWD/box"

{ seq -f 's%g' 1 500; seq -f 's%g' -s , 501 1000; } > roster
"$PROGRAM" open roster > /dev/null
echo 'print(1)' > work.py
for n in $(seq 500); do "$PROGRAM" hand-in "s$n" work.py > /dev/null; done

code=0
"$PROGRAM" draw s1 2> refused || code=$?
[ "$code" = 3 ]

# Nor can the teacher give one of those works out.
"$PROGRAM" assign s1 s2 2>&1 | grep -q 'impossible to complete'

head -c 50000000 /dev/zero | tr '\0' x > big.txt
"$PROGRAM" hand-in s1000 big.txt > /dev/null
"$PROGRAM" draw s1 > /dev/null
cmp big.txt copy-1.txt

# A review of that size can be replaced, and is noticed when it's cut short.
"$PROGRAM" hand-in s999 work.py > /dev/null
"$PROGRAM" draw s999 > /dev/null
"$PROGRAM" hand-back s999 2 work.py > /dev/null
"$PROGRAM" hand-back --replace s999 2 big.txt | grep -q 'in place of'
[ "$("$PROGRAM" reviews | wc -c)" -gt 50000000 ]
truncate -s -1 "box/files/$(sha256sum < big.txt | cut -d ' ' -f 1)"
code=0
"$PROGRAM" reviews > shown 2> refused || code=$?
[ "$code" = 2 ]
[ "$(tail -n +2 shown)" = '(This review is damaged, and has to be handed back again.)' ]

[ "$("$PROGRAM" what-if | wc -l)" = 1001 ]
"$PROGRAM" drop s2 | grep -q "can't be completed in full"
"$PROGRAM" status | grep -q 'Reviews under way: 1\.'

# With students excused from each half, both halves have works that a volunteer could take.
"$PROGRAM" excuse s998 > /dev/null
"$PROGRAM" excuse s1000 > /dev/null
"$PROGRAM" excuse s1 | grep -q '^Copy 1 is taken back'
"$PROGRAM" make-ups > listed
printf 's%s can volunteer a review.\n' 1 1000 | cmp - listed
"$PROGRAM" draw s1 2>&1 | grep -q -e --extra
"$PROGRAM" draw --extra s1 | grep -qx 'Copy 1 was taken back\.'

"$PROGRAM" assign s3 s999 | grep -qx "Copy 4 is assigned: s3's review of s999's work\."
"$PROGRAM" draw s3 > /dev/null
cmp work.py copy-4.py

# The first half needs just one review more than the second can write. So one draw within it costs
# nothing, but another would.
"$PROGRAM" assign s4 s5 > /dev/null
"$PROGRAM" assign s6 s7 2>&1 | grep -q 'leave the round shorter'
"$PROGRAM" drop s999 > /dev/null
"$PROGRAM" excuse s3 > /dev/null
"$PROGRAM" draw s3 2>&1 | grep -q 'copy 4 was canceled'
"$PROGRAM" open roster | grep -q 'Works handed in: 502\.'

# Large files are read to their ends, in each encoding.
printf 'José\nBob\nCy\n' > roster
"$PROGRAM" --box accents open roster > /dev/null
{ cat big.txt; printf ' Jos\351'; } > latin1.txt
{ printf '\377\376'; cat big.txt; printf ' \0J\0o\0s\0\351\0'; } > utf16.txt
for file in latin1.txt utf16.txt; do
  "$PROGRAM" --box accents hand-in José "$file" 2>&1 | grep -q -e --anyway
done
{ printf '\376\377'; head -c 50000000 /dev/zero; } > blank.txt
"$PROGRAM" --box accents hand-in José blank.txt 2>&1 | grep -q 'is empty'
