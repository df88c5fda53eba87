// The recipes that need no working out, which are those of the given words, their inverses and the
// empty word.

import ./word { Word }

pub type Shortcuts {
  // Where each word is first given, unless it's empty or its inverse came earlier.
  positions: Map<Word<Int>, Size>,
}

pub fn Shortcuts.of(given: [Word<Int>]) -> Shortcuts {
  var shortcuts = Shortcuts { positions: Map() }
  for position, word in given {
    if shortcuts.recipe_for(word) is none { shortcuts.positions[word] = position }
  }

  shortcuts
}

// Returns a recipe of at most one move, which names the earliest word that will do.
pub fn Shortcuts.recipe_for(self, target: Word<Int>) -> Word<Int>? {
  if target.is_empty() { return Word<Int>.empty() }
  if @positions.get(target) is some(position) { return Word<Int>.single(position) }
  Word<Int>.single(try @positions.get(target.inverse())).inverse()
}

// Returns a relation of one or two moves, if the word at this position is empty or a repeat.
pub fn Shortcuts.relation_at(self, position: Size, word: Word<Int>) -> Word<Int>? {
  var relation = try @recipe_for(word)
  relation.push(:backward(position))
  if relation.is_empty() { none } else { relation }
}
