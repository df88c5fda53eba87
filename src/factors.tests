// There are few symbols, so that words often start alike.
fn word_of(drawn: [(Bool, Bool)]) -> Word<Int> {
  Word<Int>.of(drawn.map(((is_forward, is_first)) => {
    symbol = if is_first { 0 } else { 1 }
    if is_forward { Move<Int>.forward(symbol) } else { Move<Int>.backward(symbol) }
  }))
}

test "a span has just the factors that start like the word" (
  drawn: List<List<(Bool, Bool)>>,
  wanted: List<(Bool, Bool)>,
) {
  (given, word) = (drawn.map(moves => word_of(moves)), word_of(wanted))
  factors = Factors.of(given)
  all = given + given.map(other => other.inverse())
  var span = factors.all()
  for depth in 1..=word.size() {
    span = factors.narrowed(span, word)
    alike = all.filter(other => other.moves.first_items(depth) == word.moves[..depth])
    expect span.size() == alike.size
    expect Set.of(factors.words[span.start..span.end]) == Set.of(alike)
  }
}
