#!/bin/sh
# Releases every call, with its claims and both `must` lines, for each way that Stet has to make a
# key's type. Run it from the package's top, after any change to generic code or its proofs.
set -eu
. test/support/release.sh

# The usual cache keeps proofs through edits, and so can hide one that a user's machine would miss.
export STET_CACHE="$scratch/cache"

# Takes a program's name, the declaration of its type Symbol, the body of its main and what it has
# to print.
release_kind() {
  add_every_call "$1"
  release_and_run "$1" "must not panic
must terminate

import local/freegroup { Word }
import ./support/every_call { Wrong, try_symbols }

type Name = Text where 1 <= it.size <= 6
$2

fn main() { $3 }" "$4"

  # Stet saves a proof that took a long search. That one would fail for some type that isn't tried.
  if [ -d "$scratch/$1/proofs/found" ]; then
    echo "With $1, these proofs only just pass:" $(ls "$scratch/$1/proofs/found")
    exit 1
  fi
}

# Takes a program's name, the declaration of its type Symbol, and two different symbols.
try_kind() {
  release_kind "$1" "$2" "try_symbols<Symbol>(\"$1\", $3, $4)" "$1"
}

# With a type that has only one value, the checks are all built, but the first has to fail.
try_lone_symbol() {
  release_kind "$1" "$2" \
    "try_symbols<Symbol>(\"$1\", $3, $3) catch Wrong(e) { Console.print(e.what) }" word
}

try_kind name 'type Symbol = Name' '"a"' '"b"'
try_kind lowercase 'type Symbol = Text where it == it.lower_ascii()' '"a"' '"b"'
try_kind distinct 'type Symbol = distinct Text' 'Symbol("a")' 'Symbol("b")'
try_kind duration 'type Symbol = Duration' 1s 2s
try_kind decimal 'type Symbol = Decimal(2)' 1.25 2.50
try_kind even 'type Symbol = Int where it % 2 == 0' 0 2
try_kind bool 'type Symbol = Bool' true false
try_kind optional 'type Symbol = Name?' '"a"' none
try_kind tuple 'type Symbol = (Name, Duration)' '("a", 1s)' '("b", 1s)'
try_kind array 'type Symbol = [u8; 32]' '[0; 32]' '[1; 32]'
try_kind list 'type Symbol = List<u8> where 1 <= it.size <= 4' '[1]' '[2]'
try_kind frozen 'type Symbol = Frozen<Int>' 'Frozen.of(1)' 'Frozen.of(2)'
try_kind variant 'type Symbol = rest(Duration) | go(Name) | stop' ':rest(1s)' :stop
try_kind record 'data Symbol { from: Int = 0, to: Int } where from < to' \
  'Symbol { to: 1 }' 'Symbol { to: 2 }'
try_kind words 'type Symbol = Word<Name>' 'Word<Name>.single("a")' 'Word<Name>.empty()'
try_kind padded 'type Symbol = ((), Int)' '((), 1)' '((), 2)'
try_lone_symbol unit 'type Symbol = ()' '()'
try_lone_symbol boxed 'type Symbol = Box<()>' 'Box.of(())'
try_lone_symbol hollow 'data Symbol { nothing: () }' 'Symbol { nothing: () }'
