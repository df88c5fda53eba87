// The words that are folded to find recipes. A repeat, which equals an earlier word or its inverse,
// is left out so that no recipe names it.

import ./recipe_spec { is_relation }
import ./reduction { inverted }
import ./shortcuts { Shortcuts }
import ./word { Word }

pub type Petals {
  // Each repeat is replaced with the empty word, so that the others keep their positions.
  pub readonly words: List<Word<Int>>,
  pub readonly given: ProofOnly<List<Word<Int>>>,
}
  // The petals build just what the given words do.
  claim are_among(@words, @given) and every word in @given { is_covered(@words, word) }

// Each petal is the given word at its position, or is empty.
pub spec fn are_among(petals: [Word<Int>], given: [Word<Int>]) -> Bool {
  petals.size == given.size and every position, petal in petals {
    petal.moves.size == 0 or petal.moves == given[position].moves
  }
}

// The word is empty, or is a petal or the inverse of one.
pub spec fn is_covered(petals: [Word<Int>], word: Word<Int>) -> Bool {
  word.moves.size == 0 or any petal in petals {
    petal.moves == word.moves or petal.moves == inverted(word.moves)
  }
}

// Returns the petals, and a relation for each word that's empty or a repeat.
internal fn without_repeats(given: [Word<Int>], shortcuts: Shortcuts) -> (Petals, List<Word<Int>>) {
  proved require shortcuts.given == given
  claim never panics
  claim result.0.given == given
  claim every relation in result.1 { is_relation(given, relation.moves) }
  claim result.1.size > 0 or result.0.has_every_word()

  var petals = List<Word<Int>>(), repeats = List<Word<Int>>()
  for position, word in given {
    invariant petals.size == position and every at, petal in petals {
      if petal.moves.size > 0 {
        petal.moves == given[at].moves
      } else {
        repeats.size > 0 and shortcuts.covers(given[at]) and not shortcuts.is_first(at)
      }
    }

    if shortcuts.relation_at(position, word) is some(relation) {
      repeats.push(relation)
      petals.push(Word.empty())
    } else {
      petals.push(word)
    }
  }

  (Petals { words: petals, given: proof_only(given) }, repeats)
}

// No given word was empty or a repeat.
pub spec fn Petals.has_every_word(self) -> Bool {
  every petal in @words { petal.moves.size > 0 }
}
