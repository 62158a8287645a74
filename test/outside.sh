#!/bin/sh
# Compiles all the code here that plays the part of a game, in a new program that has added the
# package. Inside the package, code can do things with its types that a user's can't, even if it
# imports only `caveculler`.
set -eu

package=$PWD
folder=$(mktemp -d)
trap 'rm -rf "$folder"' EXIT
cd "$folder"

stet new . tool empty
rm -f src/*.tests
stet add "$package" game/caveculler > added 2>&1 || { cat added >&2; exit 1; }

cd "$package"
files=$(grep -l '^import caveculler' */*.stet */*.tests)
for file in $files; do
  mkdir -p "$folder/$(dirname "$file")"
  sed 's|^import caveculler|import game/caveculler|' "$file" > "$folder/$file"
done

cd "$folder"
for file in $files; do stet check "$file"; done
