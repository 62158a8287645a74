#!/bin/sh
# Compiles the demo in a new program that has added the package. In this folder, code can do things
# with the package's types that a user's can't, even if it imports only `caveculler`.
set -eu

package=$PWD
folder=$(mktemp -d)
trap 'rm -rf "$folder"' EXIT
cd "$folder"

stet new . tool empty
rm -f src/*.tests
stet add "$package" game/caveculler > added 2>&1 || { cat added >&2; exit 1; }

for name in main terrain; do
  sed 's|^import caveculler|import game/caveculler|' "$package/demo/$name.stet" > "src/$name.stet"
done

stet check
