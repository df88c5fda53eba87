// Words of reversible moves over your own symbols, in which a move followed by its undoing
// disappears. In mathematics, they're the elements of a free group.

pub module

import ./src/recipe_limit
import ./src/recipes
import ./src/reduction
import ./src/subgroup
import ./src/word

// One step, which is `:forward(symbol)` or its undoing, `:backward(symbol)`.
pub type Move<S: Key + Copy + Owned> = reduction.Move<S>

// A sequence of moves, of which none is next to its own inverse.
pub type Word<S: Key + Copy + Owned> = word.Word<S>

// What `Word.power` fails with if its result would be over the caller's limit.
pub type TooLong = word.TooLong

// What `Word.root` returns: a `base`, and the `exponent` that it's raised to.
pub type Root<S: Key + Copy + Owned> = word.Root<S>

// All the words that can be built from some given ones and their inverses.
pub type Subgroup<S: Key + Copy + Owned> = subgroup.Subgroup<S>

// Some given words, prepared to show how targets are built from them.
pub type Recipes<S: Key + Copy + Owned> = recipes.Recipes<S>

// What Recipes fails with if an answer or its working would be too long.
pub type RecipeTooLong = recipe_limit.RecipeTooLong
