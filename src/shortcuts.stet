// The recipes that need no working out, which are those of the given words, their inverses and the
// empty word.

import ./recipe_spec { is_recipe, is_relation }
import ./reduction { Move, inverted }
import ./word { Word }

pub type Shortcuts {
  // Where each word is first given, unless it's empty or its inverse came earlier.
  positions: Map<Word<Int>, Size>,
  pub readonly given: ProofOnly<List<Word<Int>>>,
}
  claim every word, position in @positions {
    position < @given.size and @given[position] == word and word.moves.size > 0
  }

pub fn Shortcuts.of(given: [Word<Int>]) -> Shortcuts {
  claim never panics
  claim result.given == given and every word in given { result.covers(word) }

  var shortcuts = Shortcuts { positions: Map(), given: proof_only(given) }
  for position, word in given {
    spec before = shortcuts
    if shortcuts.recipe_for(word) is none { shortcuts.positions[word] = position }

    prove before.covers(word) or shortcuts.is_first(position)
  }

  shortcuts
}

// Returns a recipe of at most one move, which names the earliest word that will do.
pub fn Shortcuts.recipe_for(self, target: Word<Int>) -> Word<Int>? {
  claim never panics
  claim if target.moves.size == 0 { result is some(recipe) and recipe.moves.size == 0 }
  claim if result is some(recipe) {
    is_recipe(@given, recipe.moves, target.moves) and recipe.moves.size <= 1
  }

  claim if @positions.get(target) is some(at) {
    result is some(recipe) and recipe.moves == [Move<Int>.forward(at)]
  }

  claim (result is not none) == @covers(target)

  proof reduction.reduced_stays(target.moves)
  proof reduction.inverted_twice(target.moves)
  if target.is_empty() { return Word<Int>.empty() }
  if @positions.get(target) is some(position) {
    prove @is_first(position)
    return Word<Int>.single(position)
  }

  undone = try @positions.get(target.inverse())
  prove @is_first(undone)
  prove inverted([Move<Int>.forward(undone)]) == [Move<Int>.backward(undone)]
  proof recipe_spec.substituted_single(@given, Move<Int>.backward(undone))
  Word<Int>.single(undone).inverse()
}

// Returns the given words, without those that are empty or repeat an earlier one or its inverse.
pub fn Shortcuts.distinct_words(self) -> List<Word<Int>> {
  claim never panics
  claim every position, word in @given {
    if @is_first(position) { result.has(word) }
  }

  @positions.keys()
}

pub spec fn Shortcuts.is_first(self, position: Int) -> Bool {
  @given.get(position) is some(word) and @positions.get(word) is some(first) and first == position
}

// The word is empty, or else it or its inverse is the first of its kind somewhere.
pub spec fn Shortcuts.covers(self, word: Word<Int>) -> Bool {
  word.moves.size == 0 or any position, first in @given {
    @is_first(position) and (first.moves == word.moves or first.moves == inverted(word.moves))
  }
}

// Returns a relation of one or two moves, if the word at this position is empty or a repeat.
internal fn Shortcuts.relation_at(self, position: Size, word: Word<Int>) -> Word<Int>? {
  proved require position < @given.size and @given[position] == word
  claim never panics
  claim if result is some(found) {
    is_relation(@given, found.moves) and @covers(word) and not @is_first(position)
  } else {
    word.moves.size > 0
  }

  var relation = try @recipe_for(word)
  proof recipe_spec.undoing_target_leaves_nothing(@given, relation.moves, position)
  relation.push(:backward(position))
  if relation.is_empty() { none } else { relation }
}
