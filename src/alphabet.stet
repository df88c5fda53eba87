// Numbers for symbols. Recipes are worked out on the numbers, so that a symbol is only stored once,
// and so that the proofs about them don't have to be made again for each type of symbol.

import ./reduction { Move }
import ./word { Word }

pub type Alphabet<S: Key + Copy + Owned> { numbers: Map<S, Int> }

// Numbers every symbol that the words have.
pub fn Alphabet.of(words: [Word<S>]) -> Alphabet<S> {
  var alphabet = Alphabet<S> { numbers: Map() }
  for word in words { alphabet.add(word.moves) }

  alphabet
}

fn Alphabet.add(edit self, moves: [Move<S>]) {
  for move in moves {
    if not @numbers.has(move.symbol()) { @numbers[move.symbol()] = @numbers.size }
  }
}

// Says whether each of the word's symbols has a number.
pub fn Alphabet.can_spell(self, word: Word<S>) -> Bool {
  word.moves.all(move => @numbers.has(move.symbol()))
}

// Replaces each symbol with its number.
pub fn Alphabet.spell(self, word: Word<S>) -> Word<Int> {
  Word.of(word.moves.map(move => @number(move)))
}

fn Alphabet.number(self, move: Move<S>) -> Move<Int> {
  match move {
    :forward(symbol) => :forward(@numbers[symbol])
    :backward(symbol) => :backward(@numbers[symbol])
  }
}
