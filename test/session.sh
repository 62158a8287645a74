#!/bin/sh
# Plays the benchmark's session through a real build, since tests run vector code a lane at a time
# and parallel loops on one core. The expected line is what the package printed before it was tuned.
set -eu

folder=$(mktemp -d)
trap 'rm -rf "$folder"' EXIT
expected="65340 chunks a frame, checksum -1008472849"

check() {
  "$@" > "$folder/printed"
  actual=$(head -n 1 "$folder/printed")
  if [ "$actual" != "$expected" ]; then
    echo "$* printed \"$actual\", and not \"$expected\"" >&2
    exit 1
  fi
}

stet build bench/session.stet -o "$folder/widest"
check "$folder/widest"
check "$folder/widest" --plain

stet build bench/session.stet --no-avx512 -o "$folder/narrower"
check "$folder/narrower"
