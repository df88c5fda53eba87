// No answer depends on this, but words that shared a digest would slow the search for pairs.
test "short words all have different digests" {
  moves: List<Move<Int>> = [:forward(0), :backward(0), :forward(1), :backward(1)]
  var words = Set.of([Word<Int>.empty()])
  for _ in 0..8 {
    for word in words.keys() { words.extend(moves.map(move => word.times(Word.of([move])))) }
  }

  expect Set.of(words.map(word => Fingerprint.of(word).digest())).size == words.size
}
