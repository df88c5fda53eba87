// Numbering the symbols changes no recipe and no relation.

part of alphabet

proof fn numbering_survives_cancelling<S: Key + Copy + Owned>(
  letters: Alphabet<S>,
  moves: [Move<S>],
  numbered: [Move<Int>],
) {
  require letters.is_numbering(moves, numbered)
  decreases moves.size
  claim letters.is_numbering(reduced(moves), reduced(numbered))

  if moves.size == 0 { return }
  end = moves.size - 1
  numbering_survives_cancelling(letters, moves[..end], numbered[..end])
  numbering_survives_move(
    letters,
    reduced(moves[..end]),
    reduced(numbered[..end]),
    moves[end],
    numbered[end],
  )
}

proof fn numbering_survives_move<S: Key + Copy + Owned>(
  letters: Alphabet<S>,
  moves: [Move<S>],
  numbered: [Move<Int>],
  next: Move<S>,
  number: Move<Int>,
) {
  require letters.is_numbering(moves, numbered), letters.stands_for(next, number)
  claim letters.is_numbering(
    reduction.followed_by(moves, next),
    reduction.followed_by(numbered, number),
  )
}

proof fn numbering_survives_substituting<S: Key + Copy + Owned>(
  letters: Alphabet<S>,
  given: [Word<S>],
  numbered: [Word<Int>],
  recipe: [Move<Int>],
) {
  require letters.are_numberings(given, numbered)
  decreases recipe.size
  claim letters.is_numbering(substituted(given, recipe), substituted(numbered, recipe))

  last = recipe.last() else return
  start = recipe[..recipe.size - 1]
  numbering_survives_substituting(letters, given, numbered, start)
  prove letters.is_numbering(image(given, last), image(numbered, last))

  // The last move's image follows the others'.
  numberings_join(
    letters,
    substituted(given, start),
    substituted(numbered, start),
    image(given, last),
    image(numbered, last),
  )
}

proof fn numberings_join<S: Key + Copy + Owned>(
  letters: Alphabet<S>,
  a: [Move<S>],
  numbered_a: [Move<Int>],
  b: [Move<S>],
  numbered_b: [Move<Int>],
) {
  require letters.is_numbering(a, numbered_a), letters.is_numbering(b, numbered_b)
  claim letters.is_numbering(a + b, numbered_a + numbered_b)
}

proof fn numbering_is_unique<S: Key + Copy + Owned>(
  letters: Alphabet<S>,
  a: [Move<S>],
  numbered_a: [Move<Int>],
  b: [Move<S>],
  numbered_b: [Move<Int>],
) {
  require letters.is_numbering(a, numbered_a), letters.is_numbering(b, numbered_b)
  claim (a == b) == (numbered_a == numbered_b)
}

pub proof fn same_recipe<S: Key + Copy + Owned>(
  letters: Alphabet<S>,
  given: [Word<S>],
  numbered: [Word<Int>],
  target: [Move<S>],
  numbered_target: [Move<Int>],
  recipe: [Move<Int>],
) {
  require letters.are_numberings(given, numbered), letters.is_numbering(target, numbered_target)
  claim is_recipe(given, recipe, target) == is_recipe(numbered, recipe, numbered_target)

  (ours, theirs) = (substituted(given, recipe), substituted(numbered, recipe))
  numbering_survives_substituting(letters, given, numbered, recipe)
  numbering_survives_cancelling(letters, ours, theirs)
  numbering_is_unique(letters, reduced(ours), reduced(theirs), target, numbered_target)
}

pub proof fn same_targets<S: Key + Copy + Owned>(
  letters: Alphabet<S>,
  given: [Word<S>],
  numbered: [Word<Int>],
  target: [Move<S>],
  numbered_target: [Move<Int>],
) {
  require letters.are_numberings(given, numbered), letters.is_numbering(target, numbered_target)
  claim has_recipe(given, target) == has_recipe(numbered, numbered_target)
  claim is_product_of_two(given, target) == is_product_of_two(numbered, numbered_target)

  prove every recipe: Recipe {
    is_recipe(given, recipe.moves, target) == is_recipe(numbered, recipe.moves, numbered_target)
  } by {
    same_recipe(letters, given, numbered, target, numbered_target, recipe.moves)
  }
}

pub proof fn same_relations<S: Key + Copy + Owned>(
  letters: Alphabet<S>,
  given: [Word<S>],
  numbered: [Word<Int>],
) {
  require letters.are_numberings(given, numbered)
  claim has_relation(given) == has_relation(numbered)

  prove every recipe: Recipe {
    recipe_spec.is_relation(given, recipe.moves) == recipe_spec.is_relation(numbered, recipe.moves)
  } by {
    same_recipe(letters, given, numbered, [], [], recipe.moves)
  }
}

pub proof fn new_symbols_have_no_recipe<S: Key + Copy + Owned>(
  letters: Alphabet<S>,
  given: [Word<S>],
  numbered: [Word<Int>],
  target: [Move<S>],
) {
  require letters.are_numberings(given, numbered), not letters.knows(target)
  claim not has_recipe(given, target) and not is_product_of_two(given, target)

  prove every recipe: Recipe { letters.knows(reduced(substituted(given, recipe.moves))) } by {
    numbering_survives_substituting(letters, given, numbered, recipe.moves)
    numbering_survives_cancelling(
      letters,
      substituted(given, recipe.moves),
      substituted(numbered, recipe.moves),
    )
  }
}
