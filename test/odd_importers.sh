#!/bin/sh
# Releases and runs importers that have recursive symbols, or that ask for proofs in other ways.
set -eu
. test/support/release.sh

# The same calls, with symbols that hold themselves. Comparing those can run out of stack, so they
# can't be in test/symbols.stet, and its lines about panics have to allow that.
calls=$(printf '%s\n' "$symbols" |
  sed '/^must not panic$/d; s/claim never panics$/& except ["deep values"]/; /^fn main/,$d')
release_and_run nested "$calls"'

type Tree = leaf(Turn) | fork(List<Tree>)
type Step = visit(Post) | group(Word<Step>)

fn main() {
  try_symbols<Tree>("tree", :leaf(:wait), :fork([:leaf(:wait)]))
  visit = Step.visit(Post { name: "oak", height: 9 })
  try_symbols<Step>("step", visit, :group(Word.single(visit)))
}' "$(printf '%s\n' tree step)"

# A program that folds words can still rely on the other calls to end.
release_and_run ends 'must terminate

import local/freegroup { Subgroup, Word }

fn main() {
  square = Word<Int>.single(1).power(2)
  if square.root() is some(root) { Console.print("{Subgroup.of([square]).has(root.base)}") }
}' false

# A program that can't risk a panic can still fold words.
release_and_run safe 'must not panic

import local/freegroup { Subgroup, Word }

fn main() {
  word = Word<Int>.single(1)
  Console.print("{Subgroup.of([word]).has(word)}")
}' true

# A symbol can hold a word of its own kind, in a program that has a claim about something else.
release_and_run group 'import local/freegroup { Word }

type Step = hop | group(Word<Step>)

fn twice(count: u8) -> Int {
  claim result >= count

  2 * Int(count)
}

fn main() {
  hops = Word.single(Step.hop).power(twice(1))
  Console.print("{Word.single(Step.group(hops)).power(3).root()?.exponent else 0}")
}' 3
