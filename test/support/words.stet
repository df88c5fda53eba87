// Words that several tests start from, both here and in tests/.

import freegroup { Word }
import random

pub fn symbol(number: Int) -> Word<Int> { Word.single(number) }

pub fn random_word(edit rng: random.Rng, count: Size) -> Word<Int> {
  var word = Word<Int>.empty()
  while word.size() < count {
    word.push(if rng.below(2) == 0 { :forward(rng.below(3)) } else { :backward(rng.below(3)) })
  }

  word
}

// Starts from two symbols, and replaces (u, v) with (u v, u) in each round.
pub fn scrambled_pair<S: Key + Copy + Owned>(a: S, b: S, rounds: Size) -> (Word<S>, Word<S>) {
  var u = Word.single(a), v = Word.single(b)
  for _ in 0..rounds {
    // allow(repeated-copy): The old u is kept, as v.
    (u, v) = (u.times(v), u)
  }

  (u, v)
}

// The words x0, x1 x0⁻¹ x0⁻¹ and so on, in which each symbol's recipe is twice as long as the last.
pub fn doublings_of<S: Key + Copy + Owned>(symbols: [S]) -> List<Word<S>> {
  var given = List<Word<S>>(), undone = Word<S>.empty()
  for next in symbols {
    given.push(Word.single(next).times(undone).times(undone))
    undone = Word.single(next).inverse()
  }

  given
}
