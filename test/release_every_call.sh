#!/bin/sh
# Releases and runs importers that make every call. support/release.sh says where other programs go.
set -eu
. test/support/release.sh

add_every_call symbols
release_and_run symbols "$(as_importer test/symbols.stet)" \
  "$(printf '%s\n' Int Char Text variant record word)"

# Comparing symbols that hold themselves can run out of stack. So this program can't say `must not
# panic`, and its claims have to allow for that.
add_every_call nested 'except ["deep values"]'
release_and_run nested 'must terminate

import local/freegroup { Word }
import ./support/every_call { Post, Turn, try_shown_symbols }

type Tree = leaf(Turn) | fork(List<Tree>)
type Step = visit(Post) | group(Word<Step>)

fn main() {
  try_shown_symbols<Tree>("tree", :leaf(:wait), :fork([:leaf(:wait)]))
  visit = Step.visit(Post { name: "oak", height: 9 })
  try_shown_symbols<Step>("step", visit, :group(Word.single(visit)))
}' "$(printf '%s\n' tree step)"
