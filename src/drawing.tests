// Words for the generated tests in this folder.

import ./word { Word }

// There are few symbols, so that words often cancel, fold and start alike.
pub type Symbol = Int where 0 <= it < 2

pub data DrawnMove { symbol: Symbol, is_forward: Bool }

pub fn word_of(moves: [DrawnMove]) -> Word<Int> {
  var word = Word<Int>.empty()
  for move in moves {
    word.push(if move.is_forward { :forward(move.symbol) } else { :backward(move.symbol) })
  }

  word
}
