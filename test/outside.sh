#!/bin/sh
# Compiles all the code here that plays the part of a game, in a new program that has added the
# package. Inside the package, code can do things with its types that a user's can't, even if it
# imports only `caveculler`.
set -eu

. test/new_game.sh

cd "$package"
files=$(grep -l '^import caveculler' */*.stet */*.tests)
for file in $files; do
  mkdir -p "$folder/$(dirname "$file")"
  as_game "$file" > "$folder/$file"
done

cd "$folder"
for file in $files; do stet check "$file"; done
