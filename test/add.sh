#!/bin/sh
# Adds the package to a new program, as a user would, and releases and runs README.md's examples
# there. Both steps prove guards in ways of their own, so they can fail where `stet prove` passes.
set -eu

. test/new_game.sh
if grep "unproved guard" added >&2; then exit 1; fi

# Takes the example's number, the edge to give it, and what it should print.
check() {
  awk -v wanted="$1" '/^```$/ { on = 0 } on; /^```stet$/ { on = (++seen == wanted) }' \
    "$package/README.md" | sed "s/16/$2/g" | release
  actual=$(out/main)
  if [ "$actual" != "$3" ]; then
    echo "with an edge of $2, example $1 printed \"$actual\", and not \"$3\"" >&2
    exit 1
  fi
}

# There's an edge for each way to flood a chunk. A reach in cells takes in fewer of the larger ones.
for edge_and_aimed in 16:67 12:92 32:18; do
  check 1 "${edge_and_aimed%:*}" "405 of 648 chunks
406 of 648 chunks
${edge_and_aimed#*:} of 648 chunks
1 of 648 chunks"
done

# This one has `must only panic explicitly`.
check 2 16 "35 of 125 chunks
refused: zero_direction"
