#!/bin/sh
# Compares real builds with the plain flood and the plain walk, since tests run vector code a lane
# at a time and parallel loops on one core.
set -eu

folder=$(mktemp -d)
trap 'rm -rf "$folder"' EXIT
expected="10370 floods and 960 lists agree"

for flags in "" --no-avx512; do
  stet build trial/main.stet $flags -o "$folder/trial"
  actual=$("$folder/trial")
  if [ "$actual" != "$expected" ]; then
    echo "the build with \"$flags\" printed \"$actual\", and not \"$expected\"" >&2
    exit 1
  fi
done
