#!/bin/sh
# Releases and runs importers that make just a few calls, and ask for proofs in just one way.
# support/release.sh says where other programs go.
set -eu
. test/support/release.sh

# Takes a program's name, its `must` line, its type of symbol and one such symbol.
builds_itself() {
  release_and_run "$1" "$2

import local/freegroup { Subgroup, Word }

type Symbol = $3

fn main() {
  word = Word<Symbol>.single($4)
  Console.print(\"{Subgroup.of([word]).has(word)}\")
}" true
}

builds_itself safe 'must not panic' Int 1

# The prover has to carry a symbol's bounds through each of the package's proofs.
builds_itself names_end 'must terminate' 'Text where 1 <= it.size <= 6' '"a"'
builds_itself names_safe 'must not panic' 'Text where 1 <= it.size <= 6' '"a"'
builds_itself durations_end 'must terminate' Duration 1s
builds_itself durations_safe 'must not panic' Duration 1s

# A program that folds words can still rely on the other calls to end.
release_and_run ends 'must terminate

import local/freegroup { Subgroup, Word }

fn main() {
  square = Word<Int>.single(1).power(2)
  if square.root() is some(root) { Console.print("{Subgroup.of([square]).has(root.base)}") }
}' false

# A program's own claim can rely on the package's, whatever its symbols' bounds are.
for longest in 20 64 320; do
  release_and_run "names_$longest" "import local/freegroup { Word }

type Name = Text where 1 <= it.size <= $longest"'

fn there_and_back(word: Word<Name>) -> Word<Name> {
  claim result.is_empty()

  word.times(word.inverse())
}

fn main() { Console.print("{there_and_back(Word<Name>.single("a"))}") }' ε
done

# A symbol can hold a word of its own kind, in a program that has a claim about something else.
release_and_run group 'import local/freegroup { Word }

type Step = hop | group(Word<Step>)

fn twice(count: u8) -> Int {
  claim result >= count

  2 * Int(count)
}

fn main() {
  hops = Word.single(Step.hop).power(twice(1))
  Console.print("{Word.single(Step.group(hops)).power(3).root()?.exponent else 0}")
}' 3
