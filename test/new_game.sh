# Makes a new program in a temporary folder, adds the package to it as a user would, and goes there.
# Other scripts source this from the package's top. It has no #! line, so it isn't run as a test.

package=$PWD
folder=$(mktemp -d)
trap 'rm -rf "$folder"' EXIT
cd "$folder"

stet new . tool empty
rm -f src/*.tests
stet add "$package" game/caveculler > added 2>&1 || { cat added >&2; exit 1; }

# Prints one of the package's files, with the import that a game would write.
as_game() {
  sed 's|^import caveculler|import game/caveculler|' "$package/$1"
}

# Releases standard input as the program, which is then out/main.
release() {
  cat > src/main.stet
  stet needs src/main.stet --fix
  stet release
}
