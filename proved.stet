// Laws about several calls. This file is only here for its proofs, and users can't import it.

import ./freegroup { Move, Recipes, Subgroup, Word }
import ./src/products
import ./src/reduction
import ./src/recipe_spec

// No stored word has a move next to its own inverse.
pub proof fn nothing_is_left_to_cancel<S: Key + Copy + Owned>(word: Word<S>) {
  claim every i in 1..word.moves.size { word.moves[i] != word.moves[i - 1].inverse() }
}

// A word times its inverse is empty, in either order.
pub proof fn inverse_undoes<S: Key + Copy + Owned>(word: Word<S>) {
  claim word.times(word.inverse()).is_empty()
  claim word.inverse().times(word).is_empty()
}

pub proof fn empty_changes_nothing<S: Key + Copy + Owned>(word: Word<S>) {
  claim word.times(Word.empty()) == word
  claim Word<S>.empty().times(word) == word

  reduction.reduced_stays(word.moves)
}

pub proof fn grouping_is_ignored<S: Key + Copy + Owned>(a: Word<S>, b: Word<S>, c: Word<S>) {
  claim a.times(b).times(c) == a.times(b.times(c))

  reduction.reduced_join(a.moves, b.moves + c.moves)
}

// A move followed by its undoing disappears, wherever it is.
pub proof fn pair_disappears<S: Key + Copy + Owned>(a: [Move<S>], move: Move<S>, b: [Move<S>]) {
  claim reduction.reduced(a + [move, move.inverse()] + b) == reduction.reduced(a + b)
}

// Nothing else does.
pub proof fn other_moves_stay<S: Key + Copy + Owned>(moves: [Move<S>]) {
  require every i in 1..moves.size { not moves[i].undoes(moves[i - 1]) }
  claim Word.of(moves).moves == moves

  reduction.reduced_stays(moves)
}

// The claims call `Move.inverse` and `Move.symbol`, so this says what those have to be.
pub proof fn moves_have_two_directions<S: Key + Copy + Owned>(symbol: S) {
  claim Move<S>.forward(symbol).inverse() == :backward(symbol)
  claim Move<S>.backward(symbol).inverse() == :forward(symbol)
  claim Move<S>.forward(symbol).symbol() == symbol
  claim Move<S>.backward(symbol).symbol() == symbol
}

// Wherever a word is started, the package calls the result the same loop.
pub proof fn any_start_is_the_same_loop<S: Key + Copy + Owned>(word: Word<S>, start: Int) {
  claim word.is_conjugate_to(word.started_at(start))
  claim word.started_at(start).is_conjugate_to(word)

  shift = if word.is_empty() { 0 } else { start.floor_mod(word.moves.size) }
  (carried, rest) = (word.moves[..shift], word.moves[shift..])
  reduction.reduced_stays(carried)
  reduction.reduced_stays(rest)

  // The moves that aren't carried are a path that turns the word into the result.
  reduction.conjugating_swaps(carried, rest)

  // The carried moves are one that turns it back.
  reduction.conjugating_swaps(rest, carried)
}

// A start of 0, or of any multiple of the word's length, gives the word back.
pub proof fn whole_turns_change_nothing<S: Key + Copy + Owned>(word: Word<S>, start: Int) {
  require word.is_empty() or start % word.moves.size == 0
  claim word.started_at(start) == word

  reduction.reduced_stays(word.moves)
}

// A new start loses no move, unless the word's last move undoes its first.
pub proof fn starting_loses_no_move<S: Key + Copy + Owned>(word: Word<S>, start: Int) {
  require reduction.is_core(word.moves)
  claim word.started_at(start).moves.size == word.moves.size

  if not word.is_empty() {
    shift = start.floor_mod(word.moves.size)
    reduction.reduced_stays(word.moves[shift..] + word.moves[..shift])
  }
}

// A function that takes a closure is only proved if something calls it.
pub fn replace_symbol(word: Word<Int>, replaced: Int, image: Word<Int>) -> Word<Int> {
  // These can't go on `substitute` itself, since a user's closure may panic or never end.
  claim never panics
  claim terminates

  word.substitute(symbol => if symbol == replaced { image } else { Word.single(symbol) })
}

// A target is accepted exactly when some product of the given words and their inverses reduces to
// it.
pub proof fn accepts_just_the_products<S: Key + Copy + Owned>(given: [Word<S>], target: Word<S>) {
  claim if Subgroup.of(given) returns built {
    built.has(target) == products.can_build(given, target.moves)
  }
}

// The empty word can be built from any words, and so can each of those words and its inverse.
pub proof fn accepts_what_it_was_given<S: Key + Copy + Owned>(given: [Word<S>], word: Word<S>) {
  require word.is_empty() or given.has(word)
  claim if Subgroup.of(given) returns built { built.has(word) and built.has(word.inverse()) }

  reduction.reduced_stays(word.moves)
  reduction.reduced_stays(word.inverse().moves)
  if word.is_empty() {
    // It's the product of no factors.
    products.route_meets_itself(given, [])
  } else {
    products.given_word_meets_start(given, word)
    products.meeting_is_mutual(given, word.moves, [])
  }
}

// There's no recipe exactly when the yes-or-no test refuses the target, whatever the limit.
pub proof fn refuses_the_same_targets<S: Key + Copy + Owned>(
  given: [Word<S>],
  target: Word<S>,
  max_size: Size,
) {
  claim if Recipes.of(given) returns recipes and Subgroup.of(given) returns built {
    if recipes.recipe_for(target, max_size) fails _ { built.has(target) }
  }

  claim if Recipes.of(given) returns recipes and Subgroup.of(given) returns built {
    if recipes.recipe_for(target, max_size) returns answer {
      (answer is not none) == built.has(target)
    }
  }
}

// With a limit of 2 or more, a product of two given words or their inverses is never refused, and
// its recipe has at most two moves.
pub proof fn two_words_take_two_moves<S: Key + Copy + Owned>(
  given: [Word<S>],
  u: Word<S>,
  v: Word<S>,
  max_size: Size,
) {
  require given.has(u) or given.has(u.inverse()), given.has(v) or given.has(v.inverse())
  require max_size >= 2
  claim if Recipes.of(given) returns recipes and u.times(v) returns target {
    not (recipes.recipe_for(target, max_size) fails _)
  }

  claim if Recipes.of(given) returns recipes and u.times(v) returns target {
    if recipes.recipe_for(target, max_size) returns answer {
      answer is some(recipe) and recipe.moves.size <= 2
    }
  }

  reduction.inverted_twice(u.moves)
  reduction.inverted_twice(v.moves)
  recipe_spec.two_factors_make_product(given, u.moves, v.moves)
}

// The claims on recipes have their own definition of substituting. This says that a user's call of
// `substitute` agrees with it. The `else` is never reached, but the claim on `substitute` needs a
// closure that can't panic on any symbol.
pub fn follow_recipe(given: [Word<Int>], recipe: Word<Int>) -> Word<Int> {
  require every move in recipe.moves { 0 <= move.symbol() < given.size }
  claim recipe_spec.is_recipe(given, recipe.moves, result.moves)

  proof recipe_spec.substituted_in_one_pass(given, recipe.moves)
  recipe.substitute(position => given.get(position) else Word<Int>.empty())
}

// A generic law is proved for each type that it's cited with, so cite each new law here.
proof fn all_laws<S: Key + Copy + Owned>(word: Word<S>, symbol: S) {
  nothing_is_left_to_cancel(word)
  inverse_undoes(word)
  empty_changes_nothing(word)
  grouping_is_ignored(word, word, word)
  pair_disappears(word.moves, Move<S>.forward(symbol), word.moves)
  other_moves_stay(word.moves)
  moves_have_two_directions(symbol)
  any_start_is_the_same_loop(word, 0)
  whole_turns_change_nothing(word, 0)
  starting_loses_no_move(Word.single(symbol), 0)
  accepts_just_the_products([word], word)
  accepts_what_it_was_given([word], word)
  refuses_the_same_targets([word], word, 0)
  two_words_take_two_moves([word], word, word, 2)
}

// These are the samples that test/symbols.stet uses too.
pub type Turn = wait | twist(Int)
pub data Post { name: Text, height: Int }

// No proof needs these steps, so `stet prove --prune` may delete them. Keep them, or the laws would
// only be proved for Int.
pub fn laws_hold_for_each_kind(number: Int, letter: Char, text: Text, turn: Turn, post: Post) {
  claim terminates

  proof all_laws(Word.single(number), number)
  proof all_laws(Word.single(letter), letter)
  proof all_laws(Word.single(text), text)
  proof all_laws(Word.single(turn), turn)
  proof all_laws(Word.single(post), post)
  proof all_laws(Word.single(Word.single(text)), Word.single(text))
}
