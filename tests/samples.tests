// What the tests of recipes and relations share. Words are in the model's notation.

import freegroup { Recipes, Word }
import random
import ../test/support/words { doublings_of }
import ./model
import ./notation { word }

pub fn prepare(given: [Text]) -> Recipes<Char> { Recipes.of(given.map(letters => word(letters))) }

pub fn recipe(given: [Text], target: Str, max_size: Size = 1_000_000) -> Text? {
  "{try prepare(given).recipe_for(word(target), max_size)}"
}

// Substitutes the given words into a recipe, by the model.
pub fn follow(given: [Text], recipe: Word<Int>) -> Text {
  var letters = ""
  for move in recipe.moves {
    letters += match move {
      :forward(position) => given[position]
      :backward(position) => model.undo(given[position])
    }
  }

  model.cancel(letters)
}

// Words over the symbols x0 to x100, of which the last has an astronomical recipe.
pub fn doubling_words() -> List<Word<Text>> { doublings_of(List.filled_by(101, at => "x{at}")) }

// Up to ten words of up to 20 moves, over two or three symbols.
pub fn random_words(edit rng: random.Rng) -> List<Text> {
  letter_count = 4 + 2 * rng.below(2)
  var given = List<Text>()
  for _ in 0..1 + rng.below(10) {
    size = rng.below(21)
    var letters = ""
    while letters.size < size {
      letters = model.cancel(letters + model.Letter.all[rng.below(letter_count)].text)
    }

    given.push(letters)
  }

  given
}

// A product of up to ten of the words or their inverses.
pub fn random_product(edit rng: random.Rng, given: [Text]) -> Text {
  var letters = ""
  for _ in 0..rng.below(11) {
    factor = given[rng.below(given.size)]
    letters += if rng.below(2) == 0 { factor } else { model.undo(factor) }
  }

  model.cancel(letters)
}
