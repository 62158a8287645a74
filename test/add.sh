#!/bin/sh
# Adds the package to a new program, as a user would, and releases and runs README.md's examples
# and trial/game.stet there. Both steps prove guards in ways of their own, so they can fail where
# `stet prove` passes.
set -eu

. test/new_game.sh
if grep "unproved guard" added >&2; then exit 1; fi

# Prints the README.md example that has some number.
example() {
  awk -v wanted="$1" '/^```$/ { on = 0 } on; /^```stet$/ { on = (++seen == wanted) }' \
    "$package/README.md"
}

# Releases standard input and runs it. Takes its name, and what it should print.
check() {
  release
  actual=$(out/main)
  if [ "$actual" != "$2" ]; then
    echo "$1 printed \"$actual\", and not \"$2\"" >&2
    exit 1
  fi
}

example 1 | check "example 1" "draw y = 0
draw y = -1"

# This one has `must only panic explicitly`.
example 2 | check "example 2" "35 of 125 chunks
refused: zero_direction"

# There's an edge for each way to flood a chunk. A reach in cells takes in fewer of the larger ones.
for edge_and_aimed in 16:67 12:92 32:18; do
  edge=${edge_and_aimed%:*}
  as_game trial/game.stet | sed "s/^const edge = 16$/const edge = $edge/" |
    check "with an edge of $edge, the game" "405 of 648 chunks
406 of 648 chunks
${edge_and_aimed#*:} of 648 chunks
1 of 648 chunks"
done
