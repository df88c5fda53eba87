// Why the order of a dictionary is one that words can be sorted by.

part of factors

spec fn sort_keys(moves: [Move<Int>]) -> [(Int, Bool)] { moves.map(move => sort_key(move)) }

spec fn precedes(a: Word<Int>, b: Word<Int>) -> Bool {
  opaque

  sort_keys(a.moves) < sort_keys(b.moves)
}

proof fn preceding_is_an_order(a: Word<Int>, b: Word<Int>, c: Word<Int>) {
  claim not (precedes(a, b) and precedes(b, a))
  claim if precedes(a, c) { precedes(a, b) or precedes(b, c) }
}

proof fn words_can_be_sorted(words: [Word<Int>]) {
  claim is_strict_weak_order(words, precedes)

  prove every a in words {
    every b in words {
      every c in words {
        not (precedes(a, b) and precedes(b, a))
          and if precedes(a, c) { precedes(a, b) or precedes(b, c) }
      }
    }
  } by {
    preceding_is_an_order(a, b, c)
  }
}
