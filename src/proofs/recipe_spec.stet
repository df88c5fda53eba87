// Recipes can be multiplied, inverted and cancelled, and they give just what can be built.

part of recipe_spec

pub proof fn substituted_join(given: [Word<Int>], a: [Move<Int>], b: [Move<Int>]) {
  claim substituted(given, a + b) == substituted(given, a) + substituted(given, b)

  if b.size > 0 { substituted_join(given, a, b[..b.size - 1]) }
}

pub proof fn substituted_single(given: [Word<Int>], move: Move<Int>) {
  claim substituted(given, [move]) == image(given, move)
  claim image(given, move.inverse()) == inverted(image(given, move))
}

pub proof fn substituted_pair<S: Key + Copy + Owned>(given: [Word<S>], recipe: [Move<Int>]) {
  require recipe.size == 2
  claim substituted(given, recipe) == image(given, recipe[0]) + image(given, recipe[1])

  // This spares a search, for each type of symbol.
  prove substituted(given, recipe[..1]) == image(given, recipe[0])
}

proof fn substituted_inverse(given: [Word<Int>], recipe: [Move<Int>]) {
  claim substituted(given, inverted(recipe)) == inverted(substituted(given, recipe))

  if recipe.last() is some(last) {
    start = recipe[..recipe.size - 1]
    substituted_inverse(given, start)
    substituted_join(given, [last.inverse()], inverted(start))
    substituted_single(given, last)
    reduction.inverted_join(substituted(given, start), image(given, last))
  }
}

pub proof fn substituted_reduced(given: [Word<Int>], recipe: [Move<Int>]) {
  claim reduced(substituted(given, reduced(recipe))) == reduced(substituted(given, recipe))

  if recipe.last() is some(last) {
    start = recipe[..recipe.size - 1]
    kept = reduced(start)
    substituted_reduced(given, start)
    reduction.reduced_join(substituted(given, start), image(given, last))
    reduction.reduced_join(substituted(given, kept), image(given, last))
    if kept.last() is some(top) and last == top.inverse() {
      substituted_single(given, top)
      reduction.detour_cancels(substituted(given, kept[..kept.size - 1]), image(given, top), [])
    }
  }
}

pub proof fn recipe_for_inverse(given: [Word<Int>], recipe: [Move<Int>], target: [Move<Int>]) {
  require is_recipe(given, recipe, target)
  claim is_recipe(given, inverted(recipe), inverted(target))

  substituted_inverse(given, recipe)
  reduction.inverse_of_reduced(substituted(given, recipe))
}

pub proof fn recipe_for_product(
  given: [Word<Int>],
  first: [Move<Int>],
  first_target: [Move<Int>],
  second: [Move<Int>],
  second_target: [Move<Int>],
) {
  require is_recipe(given, first, first_target), is_recipe(given, second, second_target)
  claim is_recipe(given, reduced(first + second), reduced(first_target + second_target))

  reduction.nothing_appears(first + second)
  substituted_reduced(given, first + second)
  substituted_join(given, first, second)
  reduction.reduced_join(substituted(given, first), substituted(given, second))
}

pub proof fn builds_reduced(given: [Word<Int>], recipe: [Move<Int>], moves: [Move<Int>]) {
  require builds(given, recipe, moves)
  claim is_recipe(given, reduced(recipe), reduced(moves))
    and skips_empty_words(given, reduced(recipe))
}

pub proof fn builds_given(given: [Word<Int>], position: Size) {
  require position < given.size, given[position].moves.size > 0
  claim builds(given, [Move<Int>.forward(position)], given[position].moves)
}

pub proof fn builds_inverse(given: [Word<Int>], recipe: [Move<Int>], moves: [Move<Int>]) {
  require builds(given, recipe, moves)
  claim builds(given, inverted(recipe), inverted(moves))

  reduction.inverse_of_reduced(recipe)
  substituted_inverse(given, reduced(recipe))
  reduction.inverse_of_reduced(substituted(given, reduced(recipe)))
  reduction.inverse_of_reduced(moves)
}

pub proof fn builds_product(
  given: [Word<Int>],
  first: [Move<Int>],
  first_moves: [Move<Int>],
  second: [Move<Int>],
  second_moves: [Move<Int>],
  both: [Move<Int>],
) {
  require builds(given, first, first_moves), builds(given, second, second_moves)
  require reduced(both) == reduced(first + second)
  claim builds(given, both, first_moves + second_moves)

  (a, b) = (reduced(first), reduced(second))
  builds_reduced(given, first, first_moves)
  builds_reduced(given, second, second_moves)
  reduction.reduced_join(first, second)
  prove skips_empty_words(given, reduced(both)) by { reduction.nothing_appears(a + b) }
  prove reduced(substituted(given, reduced(both))) == reduced(first_moves + second_moves) by {
    substituted_reduced(given, a + b)
    substituted_join(given, a, b)
    reduction.reduced_join(substituted(given, a), substituted(given, b))
    reduction.reduced_join(first_moves, second_moves)
  }
}

pub proof fn undoing_target_leaves_nothing(
  given: [Word<Int>],
  recipe: [Move<Int>],
  position: Size,
) {
  require position < given.size, is_reduced(recipe), is_recipe(given, recipe, given[position].moves)

  spec undo = Move<Int>.backward(position)
  claim is_recipe(given, reduction.followed_by(recipe, undo), [])

  reduction.reduced_stays(recipe)
  substituted_reduced(given, recipe + [undo])
  reduction.reduced_join(substituted(given, recipe), inverted(given[position].moves))
  reduction.inverted_cancels(given[position].moves)
}

// A recipe is just another way to write a product.
pub proof fn recipes_are_products<S: Key + Copy + Owned>(given: [Word<S>], target: [Move<S>]) {
  require given.size <= list_limit
  claim has_recipe(given, target) == can_build(given, target)

  prove every recipe: Recipe {
    if is_recipe(given, recipe.moves, target) { can_build(given, target) }
  } by {
    recipe_is_product(given, recipe.moves)
  }

  prove every product: Product<S> {
    if product.is_over(given) and reduced(product.written_out()) == target {
      has_recipe(given, target)
    }
  } by {
    product_is_recipe(given, product.factors)
  }
}

spec fn product_of<S: Key + Copy + Owned>(given: [Word<S>], recipe: [Move<Int>]) -> Product<S> {
  last = recipe.last() else return Product<S> { factors: [] }
  Product { factors: product_of(given, recipe[..recipe.size - 1]).factors + [image(given, last)] }
}

proof fn recipe_is_product<S: Key + Copy + Owned>(given: [Word<S>], recipe: [Move<Int>]) {
  require every move in recipe { 0 <= move.symbol() < given.size }
  decreases recipe.size
  claim product_of(given, recipe).is_over(given)
  claim product_of(given, recipe).written_out() == substituted(given, recipe)

  last = recipe.last() else return
  recipe_is_product(given, recipe[..recipe.size - 1])
  prove image(given, last) == directed(last, given[last.symbol()].moves)
}

// The move that stands for a factor, among the first `count` positions.
spec fn move_for<S: Key + Copy + Owned>(
  given: [Word<S>],
  factor: [Move<S>],
  count: Size,
) -> Move<Int> {
  if count == 0 { return :forward(0) }
  (forward, backward) = (Move<Int>.forward(count - 1), Move<Int>.backward(count - 1))
  if image(given, forward) == factor { return forward }
  if image(given, backward) == factor { backward } else { move_for(given, factor, count - 1) }
}

proof fn factor_has_move<S: Key + Copy + Owned>(given: [Word<S>], factor: [Move<S>], count: Size) {
  require count <= given.size
  require any at in 0..count {
    factor == given[at].moves or factor == inverted(given[at].moves)
  }

  decreases count

  spec move = move_for(given, factor, count)
  claim 0 <= move.symbol() < count and image(given, move) == factor

  if factor != given[count - 1].moves and factor != inverted(given[count - 1].moves) {
    factor_has_move(given, factor, count - 1)
  }
}

pub proof fn two_factors_make_product<S: Key + Copy + Owned>(
  given: [Word<S>],
  u: [Move<S>],
  v: [Move<S>],
) {
  require given.size <= list_limit
  require any word in given { u == word.moves or u == inverted(word.moves) }
  require any word in given { v == word.moves or v == inverted(word.moves) }
  claim is_product_of_two(given, reduced(u + v))

  recipe = Recipe { moves: [move_for(given, u, given.size), move_for(given, v, given.size)] }
  prove is_recipe(given, recipe.moves, reduced(u + v)) by {
    factor_has_move(given, u, given.size)

    // The second word has a move too.
    factor_has_move(given, v, given.size)

    // Their images are written one after the other.
    substituted_pair(given, recipe.moves)
  }
}

spec fn recipe_of<S: Key + Copy + Owned>(
  given: [Word<S>],
  factors: [List<Move<S>>],
) -> [Move<Int>] {
  require given.size <= list_limit

  last = factors.last() else return []
  recipe_of(given, factors[..factors.size - 1]) + [move_for(given, last, given.size)]
}

proof fn product_is_recipe<S: Key + Copy + Owned>(given: [Word<S>], factors: [List<Move<S>>]) {
  require given.size <= list_limit, Product { factors }.is_over(given)
  decreases factors.size
  claim every move in recipe_of(given, factors) { 0 <= move.symbol() < given.size }
  claim substituted(given, recipe_of(given, factors)) == Product { factors }.written_out()

  last = factors.last() else return
  product_is_recipe(given, factors[..factors.size - 1])
  factor_has_move(given, last, given.size)
}

pub proof fn substituted_in_one_pass(given: [Word<Int>], recipe: [Move<Int>]) {
  require every move in recipe { 0 <= move.symbol() < given.size }
  decreases recipe.size
  claim substituted(given, recipe)
    == recipe.flat_map(move => directed(move, given[move.symbol()].moves))

  if recipe.size > 0 { substituted_in_one_pass(given, recipe[..recipe.size - 1]) }
}
