# What the importers' scripts share.

package=$PWD
scratch=$(mktemp -d)
trap 'rm -rf "$scratch"' EXIT

# Takes a program's name, its source and what it has to print.
release_and_run() (
  echo "Releasing $1"
  mkdir -p "$scratch/$1/src"
  cd "$scratch/$1"
  grep '^stet ' "$package/package.stet" > package.stet
  printf '%s\n' "$2" > src/main.stet
  stet add "$package" local/freegroup
  stet release
  out/main > printed.txt
  printf '%s\n' "$3" | diff - printed.txt
)

# test/symbols.stet, as an importer would write it.
symbols=$(sed 's|^import freegroup |import local/freegroup |' test/symbols.stet)
