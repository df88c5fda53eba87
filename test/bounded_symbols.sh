#!/bin/sh
# Releases and runs importers whose symbols have bounds, which the prover has to carry through each
# of the package's proofs.
set -eu
. test/support/release.sh

# Takes a program's name, its `must` line, its type of symbol and one such symbol.
builds_itself() {
  release_and_run "$1" "$2

import local/freegroup { Subgroup, Word }

type Symbol = $3

fn main() {
  word = Word<Symbol>.single($4)
  Console.print(\"{Subgroup.of([word]).has(word)}\")
}" true
}

builds_itself names_end 'must terminate' 'Text where 1 <= it.size <= 6' '"a"'
builds_itself names_safe 'must not panic' 'Text where 1 <= it.size <= 6' '"a"'
builds_itself durations_end 'must terminate' Duration 1s
builds_itself durations_safe 'must not panic' Duration 1s

for longest in 20 64 320; do
  release_and_run "names_$longest" "import local/freegroup { Word }

type Name = Text where 1 <= it.size <= $longest"'

fn there_and_back(word: Word<Name>) -> Word<Name> {
  claim result.is_empty()

  word.times(word.inverse())
}

fn main() { Console.print("{there_and_back(Word<Name>.single("a"))}") }' ε
done
