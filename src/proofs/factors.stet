// Why the order of a dictionary is one that words can be sorted by.

part of factors

spec fn sort_keys(moves: [Move<Int>]) -> [(Int, Bool)] { moves.map(move => sort_key(move)) }

spec fn precedes(a: Word<Int>, b: Word<Int>) -> Bool {
  opaque

  sort_keys(a.moves) < sort_keys(b.moves)
}

proof fn words_can_be_sorted(words: [Word<Int>]) { claim is_strict_weak_order(words, precedes) }
