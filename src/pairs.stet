// Finds the recipe of a target that's a product of two given words, without any working.
//
// If the target is u v⁻¹, it's a start of u followed by an end of v⁻¹, however much has cancelled.
// So take any one of its moves. Either u has all the moves up to that one, or v⁻¹ has all those
// from it on. Only such words are tried, and each leaves just one word that could be its partner.

import ./factors { Factors, Span }
import ./shortcuts { Shortcuts }
import ./word { Word }

pub type Pairs { factors: Factors }

pub fn Pairs.of(given: [Word<Int>]) -> Pairs { Pairs { factors: Factors.of(given) } }

// Returns a recipe of at most two moves. The shortcuts have to be for the same words.
pub fn Pairs.recipe_for(self, target: Word<Int>, shortcuts: Shortcuts) -> Word<Int>? {
  if target.is_empty() { return Word<Int>.empty() }
  undone = target.inverse()
  (firsts, seconds) = @candidates(target, undone)
  @search(firsts, undone, shortcuts) else @search(seconds, target, shortcuts)?.inverse()
}

// The words that start like the target, and those that start like its inverse, as far as one move
// that both reach. Always narrowing the larger span finds the move that leaves about the fewest.
fn Pairs.candidates(self, target: Word<Int>, undone: Word<Int>) -> (Span, Span) {
  var firsts = @factors.narrowed(@factors.all(), target)
  var seconds = @factors.narrowed(@factors.all(), undone)
  while firsts.depth + seconds.depth <= target.size() {
    if firsts.size() >= seconds.size() {
      firsts = @factors.narrowed(firsts, target)
    } else {
      seconds = @factors.narrowed(seconds, undone)
    }
  }

  (firsts, seconds)
}

// Looks for a recipe u v⁻¹ for the inverse of `undone`, with u in the span.
fn Pairs.search(self, span: Span, undone: Word<Int>, shortcuts: Shortcuts) -> Word<Int>? {
  for at in span.start..span.end {
    word = @factors.words[at]
    second = shortcuts.recipe_for(undone.times(word)) else continue
    if shortcuts.recipe_for(word) is some(first) { return first.times(second.inverse()) }
  }

  none
}
