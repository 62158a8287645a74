#!/bin/sh
# Adds the package to a new program, as a user would, and releases and runs README.md's example
# there. Both steps prove guards in ways of their own, so they can fail where `stet prove` passes.
set -eu

package=$PWD
folder=$(mktemp -d)
trap 'rm -rf "$folder"' EXIT
cd "$folder"

stet new . tool empty
rm -f src/*.tests
stet add "$package" game/caveculler > added 2>&1 || { cat added >&2; exit 1; }
if grep "unproved guard" added >&2; then exit 1; fi

# There's an edge for each way to flood a chunk. A reach in cells takes in fewer of the larger ones.
for edge_and_aimed in 16:67 12:92 32:18; do
  edge=${edge_and_aimed%:*}
  expected="405 of 648 chunks
406 of 648 chunks
${edge_and_aimed#*:} of 648 chunks
1 of 648 chunks"

  sed -n '/^```stet$/,/^```$/p' "$package/README.md" | sed "/^\`\`\`/d; s/16/$edge/g" > src/main.stet
  stet needs src/main.stet --fix
  stet release
  actual=$(out/main)
  if [ "$actual" != "$expected" ]; then
    echo "with an edge of $edge, the example printed \"$actual\", and not \"$expected\"" >&2
    exit 1
  fi
done
