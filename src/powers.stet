// Powers of a word.

part of word

pub data TooLong { max_size: Size }

TooLong is Shown {
  fn text(self) -> LogLine {
    "the power would have more moves than max_size, which is {@max_size}"
  }
}

// Repeats the word, or its inverse if the exponent is negative. It fails before it builds a result
// of more than max_size moves, so pass that if the exponent comes from someone else.
pub fn Word.power(self, exponent: Int, max_size: Size = list_limit) -> Word<S> fails TooLong {
  spec by_hand = reduced(
    repeated(if exponent < 0 { inverted(@moves) } else { @moves }, max(exponent, -exponent))
  )

  claim never panics
  claim terminates
  claim fails == (by_hand.size > max_size)
  claim if succeeds { result.moves == by_hand }

  // The lowest Int has no opposite that fits in an Int.
  count = u64(i128(exponent).abs())
  if exponent < 0 { @inverse().repeat(count, max_size) } else { @repeat(count, max_size) }
}

fn Word.repeat(self, count: u64, max_size: Size) -> Word<S> fails TooLong {
  claim fails == (reduced(repeated(@moves, count)).size > max_size)
  claim if succeeds { result.moves == reduced(repeated(@moves, count)) }

  if count == 0 or @is_empty() { return Word.empty() }
  (stem, core) = @lasso()
  proof reduction.repeated_lasso(stem, core, count)
  size = i128(count) * core.size + 2 * stem.size
  if size > max_size { fail TooLong { max_size } }

  var moves = List<Move<S>>()
  moves.reserve(Int(size))
  moves.extend(stem)
  for done in 0..Int(count) {
    invariant moves == stem + repeated(core, done)

    moves.extend(core)
  }

  moves.extend(@moves[stem.size + core.size..])
  Word { moves }
}
