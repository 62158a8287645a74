#!/bin/sh
# Adds the package to a new program, as a user would, and proves and runs README.md's example there.
# `stet add` proves the guards with no caller in sight, so it can fail where `stet prove` passes.
set -eu

package=$PWD
folder=$(mktemp -d)
trap 'rm -rf "$folder"' EXIT
cd "$folder"

stet new . tool empty
stet add "$package" game/caveculler
rm -f src/*.tests
sed -n '/^```stet$/,/^```$/p' "$package/README.md" | sed '/^```/d' > src/main.stet
stet prove
stet build -o example

expected="405 of 648 chunks
406 of 648 chunks"
actual=$(./example)
if [ "$actual" != "$expected" ]; then
  echo "the example printed \"$actual\", and not \"$expected\"" >&2
  exit 1
fi
