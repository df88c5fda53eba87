// Numbering the symbols changes no recipe and no relation.

part of alphabet

proof fn spelling_survives_cancelling<S: Key + Copy + Owned>(
  letters: Alphabet<S>,
  moves: [Move<S>],
  numbered: [Move<Int>],
) {
  require letters.spells(moves, numbered)
  decreases moves.size
  claim letters.spells(reduced(moves), reduced(numbered))

  if moves.size == 0 { return }
  end = moves.size - 1
  spelling_survives_cancelling(letters, moves[..end], numbered[..end])
  spelling_survives_move(
    letters,
    reduced(moves[..end]),
    reduced(numbered[..end]),
    moves[end],
    numbered[end],
  )
}

proof fn spelling_survives_move<S: Key + Copy + Owned>(
  letters: Alphabet<S>,
  moves: [Move<S>],
  numbered: [Move<Int>],
  next: Move<S>,
  number: Move<Int>,
) {
  require letters.spells(moves, numbered), letters.stands_for(next, number)
  claim letters.spells(reduction.followed_by(moves, next), reduction.followed_by(numbered, number))
}

proof fn spelling_survives_substituting<S: Key + Copy + Owned>(
  letters: Alphabet<S>,
  given: [Word<S>],
  numbered: [Word<Int>],
  recipe: [Move<Int>],
) {
  require letters.spells_each(given, numbered)
  decreases recipe.size
  claim letters.spells(substituted(given, recipe), substituted(numbered, recipe))

  last = recipe.last() else return
  start = recipe[..recipe.size - 1]
  spelling_survives_substituting(letters, given, numbered, start)
  prove letters.spells(image(given, last), image(numbered, last))

  // The last move's image follows the others'.
  spellings_join(
    letters,
    substituted(given, start),
    substituted(numbered, start),
    image(given, last),
    image(numbered, last),
  )
}

proof fn spellings_join<S: Key + Copy + Owned>(
  letters: Alphabet<S>,
  a: [Move<S>],
  numbered_a: [Move<Int>],
  b: [Move<S>],
  numbered_b: [Move<Int>],
) {
  require letters.spells(a, numbered_a), letters.spells(b, numbered_b)
  claim letters.spells(a + b, numbered_a + numbered_b)
}

proof fn spelling_is_unique<S: Key + Copy + Owned>(
  letters: Alphabet<S>,
  a: [Move<S>],
  numbered_a: [Move<Int>],
  b: [Move<S>],
  numbered_b: [Move<Int>],
) {
  require letters.spells(a, numbered_a), letters.spells(b, numbered_b)
  claim (a == b) == (numbered_a == numbered_b)
}

pub proof fn same_recipe<S: Key + Copy + Owned>(
  letters: Alphabet<S>,
  given: [Word<S>],
  numbered: [Word<Int>],
  target: [Move<S>],
  spelled: [Move<Int>],
  recipe: [Move<Int>],
) {
  require letters.spells_each(given, numbered), letters.spells(target, spelled)
  claim is_recipe(given, recipe, target) == is_recipe(numbered, recipe, spelled)

  (ours, theirs) = (substituted(given, recipe), substituted(numbered, recipe))
  spelling_survives_substituting(letters, given, numbered, recipe)
  spelling_survives_cancelling(letters, ours, theirs)
  spelling_is_unique(letters, reduced(ours), reduced(theirs), target, spelled)
}

pub proof fn same_targets<S: Key + Copy + Owned>(
  letters: Alphabet<S>,
  given: [Word<S>],
  numbered: [Word<Int>],
  target: [Move<S>],
  spelled: [Move<Int>],
) {
  require letters.spells_each(given, numbered), letters.spells(target, spelled)
  claim has_recipe(given, target) == has_recipe(numbered, spelled)
  claim is_product_of_two(given, target) == is_product_of_two(numbered, spelled)

  prove every recipe: Spelling {
    is_recipe(given, recipe.moves, target) == is_recipe(numbered, recipe.moves, spelled)
  } by {
    same_recipe(letters, given, numbered, target, spelled, recipe.moves)
  }
}

pub proof fn same_relations<S: Key + Copy + Owned>(
  letters: Alphabet<S>,
  given: [Word<S>],
  numbered: [Word<Int>],
) {
  require letters.spells_each(given, numbered)
  claim has_relation(given) == has_relation(numbered)

  prove every recipe: Spelling {
    substitution.is_relation(given, recipe.moves)
      == substitution.is_relation(numbered, recipe.moves)
  } by {
    same_recipe(letters, given, numbered, [], [], recipe.moves)
  }
}

pub proof fn new_symbols_have_no_recipe<S: Key + Copy + Owned>(
  letters: Alphabet<S>,
  given: [Word<S>],
  numbered: [Word<Int>],
  target: [Move<S>],
) {
  require letters.spells_each(given, numbered), not letters.knows(target)
  claim not has_recipe(given, target) and not is_product_of_two(given, target)

  prove every recipe: Spelling { letters.knows(reduced(substituted(given, recipe.moves))) } by {
    spelling_survives_substituting(letters, given, numbered, recipe.moves)
    spelling_survives_cancelling(
      letters,
      substituted(given, recipe.moves),
      substituted(numbered, recipe.moves),
    )
  }
}
