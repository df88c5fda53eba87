# Adds this package to other programs, and then releases and runs them. An importer's release checks
# the generic code again, for its own symbols, so it can fail even though everything passes here.
#
# A program's script is chosen by what the program calls:
#   test/release_readme.sh      README.md's examples
#   test/release_few_calls.sh   a few calls, written out in the script
#   test/release_every_call.sh  every call, with test/symbols.stet's symbols and recursive ones
#   slow/symbol_kinds.sh        every call, with any other type of symbol

package=$PWD
scratch=$(mktemp -d)
trap 'rm -rf "$scratch"' EXIT

# Takes a program's name, its source and what it has to print.
release_and_run() (
  echo "Releasing $1"
  mkdir -p "$scratch/$1/src"
  cd "$scratch/$1"
  grep '^stet ' "$package/package.stet" > package.stet
  printf '%s\n' "$2" > src/main.stet
  stet add "$package" local/freegroup
  stet release
  out/main > printed.txt
  printf '%s\n' "$3" | diff - printed.txt
)

# Prints one of this package's files as an importer would write it.
as_importer() {
  sed 's|^import freegroup |import local/freegroup |' "$1"
}

# Lets the program of this name import ./support/every_call. A second argument is added to that
# module's claims about panics.
add_every_call() {
  mkdir -p "$scratch/$1/src/support"
  as_importer test/support/every_call.stet |
    sed "s/^  claim never panics\$/&${2:+ $2}/" > "$scratch/$1/src/support/every_call.stet"
}
