#!/bin/sh
# Runs the example in README.md just as it's written.
set -eu

mkdir bin class
ln -s "$PROGRAM" bin/swapbox
sed -n '/^```sh$/,/^```$/p' "$(dirname "$0")/../README.md" | grep -v '^```' > example.sh
PATH="$PWD/bin:$PATH"

cd class
sh -e ../example.sh > ../printed
cmp sort.py copy-1.py
[ "$(tail -n 1 ../printed)" = 'The round is complete.' ]
