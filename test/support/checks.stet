// Checks the recipes that the scripts get.

import freegroup { Word }

pub data NotGiven { position: Int }

pub fn gives(given: [Word<Int>], recipe: Word<Int>, target: Word<Int>) -> Bool {
  // The claim on `substitute` is proved for this closure too, which needs it not to panic.
  recipe.substitute(position => given.get(position) else fail NotGiven { position }) == target
}
