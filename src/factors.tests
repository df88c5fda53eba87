import ./drawing { DrawnMove, word_of }

test "a span has just the factors that start like the word" (
  drawn: List<List<DrawnMove>>,
  wanted: List<DrawnMove>,
) {
  (given, word) = (drawn.map(moves => word_of(moves)), word_of(wanted))
  factors = Factors.of(given)
  all = given + given.map(other => other.inverse())
  var span = factors.all()
  for depth in 1..=word.size() {
    span = factors.narrowed(span, word)
    alike = all.filter(other => other.moves.first_items(depth) == word.moves[..depth])
    expect span.size() == alike.size
    expect Set.of(factors.words[span.start..span.end]) == Set.of(alike)
  }
}
