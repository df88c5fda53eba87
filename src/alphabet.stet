// Numbers for symbols. Recipes are worked out on the numbers, so that a symbol is only stored once,
// and so that the proofs about them don't have to be made again for each type of symbol.

part proofs/alphabet

import ./recipe_spec {
  Recipe, has_recipe, has_relation, image, is_product_of_two, is_recipe, substituted,
}
import ./reduction { Move, inverted, reduced }
import ./word { Word }

pub type Alphabet<S: Key + Copy + Owned> { numbers: Map<S, Int> }
  claim every _, number in @numbers { number < @numbers.size }
  claim every symbol, number in @numbers {
    every other, its_number in @numbers { its_number != number or other == symbol }
  }

// Numbers every symbol that the words have.
pub fn Alphabet.of(words: [Word<S>]) -> Alphabet<S> {
  claim every word in words { result.knows(word.moves) }

  var alphabet = Alphabet<S> { numbers: Map() }
  for at, word in words {
    invariant every done in words[..at] { alphabet.knows(done.moves) }

    alphabet.add(word.moves)
  }

  alphabet
}

fn Alphabet.add(edit self, moves: [Move<S>]) {
  claim @knows(moves) and every symbol, _ in old @numbers { @numbers.has(symbol) }

  for at, move in moves {
    invariant @knows(moves[..at]) and every symbol, _ in old @numbers { @numbers.has(symbol) }

    if not @numbers.has(move.symbol()) { @numbers[move.symbol()] = @numbers.size }
  }
}

// Each of the moves' symbols has a number.
pub spec fn Alphabet.knows(self, moves: [Move<S>]) -> Bool {
  every move in moves { @numbers.has(move.symbol()) }
}

// Replaces each symbol with its number, or returns none if one has no number.
pub fn Alphabet.number(self, word: Word<S>) -> Word<Int>? {
  claim never panics
  claim if result is some(numbered) {
    @is_numbering(word.moves, numbered.moves)
  } else {
    not @knows(word.moves)
  }

  var moves = List<Move<Int>>()
  for at, move in word.moves {
    invariant @is_numbering(word.moves[..at], moves)

    number = try @numbers.get(move.symbol())
    moves.push(if move is :forward(_) { :forward(number) } else { :backward(number) })
  }

  proof reduction.reduced_stays(word.moves)
  proof numbering_survives_cancelling(self, word.moves, moves)
  Word.of(moves)
}

pub fn Alphabet.number_each(self, words: [Word<S>]) -> List<Word<Int>>? {
  claim never panics
  claim if result is some(numbered) {
    @are_numberings(words, numbered)
  } else {
    any word in words { not @knows(word.moves) }
  }

  var numbered = List<Word<Int>>()
  for at, word in words {
    invariant @are_numberings(words[..at], numbered)

    numbered.push(try @number(word))
  }

  numbered
}

spec fn Alphabet.stands_for(self, move: Move<S>, numbered: Move<Int>) -> Bool {
  @numbers.get(move.symbol()) == numbered.symbol()
    and (move is :forward(_)) == (numbered is :forward(_))
}

pub spec fn Alphabet.is_numbering(self, moves: [Move<S>], numbered: [Move<Int>]) -> Bool {
  moves.size == numbered.size and every at in 0..moves.size { @stands_for(moves[at], numbered[at]) }
}

pub spec fn Alphabet.are_numberings(self, words: [Word<S>], numbered: [Word<Int>]) -> Bool {
  words.size == numbered.size
    and every at in 0..words.size { @is_numbering(words[at].moves, numbered[at].moves) }
}
