#!/bin/sh
# Releases trial/engine.stet, which has `must only panic explicitly`, in a new program that has added
# the package, and gives it good aims and bad ones. Run it from the package's top. A first release
# takes over a minute.
set -eu

. test/new_game.sh
as_game trial/engine.stet | release

check() {
  expected=$1
  shift
  actual=$(out/main "$@")
  if [ "$actual" != "$expected" ]; then
    echo "for $*, the engine printed \"$actual\", and not \"$expected\"" >&2
    exit 1
  fi
}

#                         eye       direction   up     angles  reach
check "35 and 35"         8 8 8     1 0 0       0 1 0  80 80
check "35 and 35"         8 8 8     1e-17 -1 0  0 1 0  80 80
check "35 and 35"         8 8 8     0 -1 0      1 0 0  80 80
check up_along_direction  8 8 8     0 -1 0      0 1 0  80 80
check zero_direction      8 8 8     0 0 0       0 1 0  80 80
check zero_up             8 8 8     1 0 0       0 0 0  80 80
check bad_angle           8 8 8     1 0 0       0 1 0  0 80
check bad_angle           8 8 8     1 0 0       0 1 0  80 180
check bad_reach           8 8 8     1 0 0       0 1 0  80 80   -1
check bad_reach           8 8 8     1 0 0       0 1 0  80 80   inf
check not_finite          nan 8 8   1 0 0       0 1 0  80 80
check past_last_chunk     1e12 8 8  1 0 0       0 1 0  80 80
