// Finds the recipe of a target that's a product of two given words, without any working.
//
// If the target is u v, it's a start of u followed by an end of v, however much has cancelled. So
// take any one of its moves. Either u starts with all the moves up to that one, or v ends with all
// those from it on. Only such words are tried, and each leaves just one word that could be its
// partner.

part proofs/pairs

import ./factors { Factors, Span, start_alike }
import ./fingerprint { Fingerprint, fingerprint_of }
import ./recipe_spec { Recipe, image, is_product_of_two, is_recipe }
import ./reduction { Move, inverted, is_reduced, reduced }
import ./shortcuts { Shortcuts }
import ./word { Word }

pub type Pairs {
  // These give each half of a pair its move in the recipe.
  pub readonly shortcuts: Shortcuts,
  factors: Factors,
  // One for each factor, in the same order.
  fingerprints: List<Fingerprint>,
  digests: Set<u64>,
}
  // Any given word or its inverse can be half of a pair.
  claim are_indexed(@shortcuts, @factors)
  // A word whose digest is missing is no factor.
  claim @fingerprints.size == @factors.words.size and every at, word in @factors.words {
    @fingerprints[at] == fingerprint_of(word.moves) and @digests.has(@fingerprints[at].digest())
  }

internal fn Pairs.of(take shortcuts: Shortcuts) -> Pairs {
  proved require every word in shortcuts.given { shortcuts.covers(word) }
  claim never panics
  claim terminates
  claim result.shortcuts.given == (old shortcuts).given

  sorted = Factors.of(shortcuts.distinct_words())
  fingerprints = sorted.words.map(word => Fingerprint.of(word))
  digests = Set.of(fingerprints.map(each => each.digest()))
  proof distinct_words_are_enough(shortcuts, sorted)
  Pairs { shortcuts, factors: sorted, fingerprints, digests }
}

// Returns a recipe of at most two moves. It may miss a target that has a shortcut.
pub fn Pairs.recipe_for(self, target: Word<Int>) -> Word<Int>? {
  claim never panics
  claim terminates
  claim if result is some(recipe) {
    is_recipe(@shortcuts.given, recipe.moves, target.moves) and recipe.moves.size <= 2
  } else {
    @shortcuts.covers(target) or not is_product_of_two(@shortcuts.given, target.moves)
  }

  if target.is_empty() { return Word<Int>.empty() }
  inverse = target.inverse()
  (starts, ends) = @candidates(target, inverse)
  if @search(starts, target) is some(recipe) { return recipe }

  // Factors are only sorted by how they start, so look for u v by way of its inverse, v⁻¹ u⁻¹.
  if @search(ends, inverse) is some(recipe) {
    proof recipe_spec.recipe_for_inverse(@shortcuts.given, recipe.moves, inverse.moves)
    proof reduction.inverted_twice(target.moves)
    return recipe.inverse()
  }

  proof no_pair_is_missed(self, target.moves, starts, ends)
  proof products_of_two_are_pairs(self, target)
  none
}

// The words that start like the target, and those that start like its inverse, as far as one move
// that both reach. Always narrowing the larger span finds the move that leaves about the fewest.
fn Pairs.candidates(self, target: Word<Int>, inverse: Word<Int>) -> (Span, Span) {
  proved require target.moves.size > 0 and inverse.moves.size == target.moves.size
  claim never panics
  claim terminates
  claim @factors.is_span_of(result.0, target.moves) and @factors.is_span_of(result.1, inverse.moves)
  claim result.0.depth + result.1.depth == target.moves.size + 1

  var starts = @factors.narrowed(@factors.all(), target)
  var ends = @factors.narrowed(@factors.all(), inverse)
  while starts.depth + ends.depth <= target.size() {
    invariant starts.depth >= 1 and ends.depth >= 1
    decreases target.moves.size + 1 - starts.depth - ends.depth

    if starts.size() >= ends.size() {
      starts = @factors.narrowed(starts, target)
    } else {
      ends = @factors.narrowed(ends, inverse)
    }
  }

  (starts, ends)
}

// Looks for a pair that gives the target, and whose first word is in the span.
fn Pairs.search(self, span: Span, target: Word<Int>) -> Word<Int>? {
  proved require span.start <= span.end <= @factors.words.size
  claim never panics
  claim terminates
  claim if result is some(recipe) {
    is_recipe(@shortcuts.given, recipe.moves, target.moves) and recipe.moves.size <= 2
  } else {
    every at in span.start..span.end { not @has_partner(at, target.moves) }
  }

  of_target = Fingerprint.of(target)
  for at in span.start..span.end {
    invariant every tried in span.start..at { not @has_partner(tried, target.moves) }

    proof partner_has_digest(self, at, target.moves)

    // This rules out nearly every word that has no partner, without reading its moves.
    of_partner = @fingerprints[at].inverse().times(of_target)
    if not @digests.has(of_partner.digest()) { continue }
    if @recipe_from(@factors.words[at], target) is some(recipe) { return recipe }
  }

  none
}

// Returns the target's recipe as this word and then a second, if the second has a shortcut.
fn Pairs.recipe_from(self, first: Word<Int>, target: Word<Int>) -> Word<Int>? {
  claim never panics
  claim terminates
  claim if result is some(recipe) {
    is_recipe(@shortcuts.given, recipe.moves, target.moves) and recipe.moves.size <= 2
  } else {
    every word: Word<Int> { not @are_partners(first, word, target.moves) }
  }

  second = first.inverse().times(target)
  (head, tail) = (try @shortcuts.recipe_for(first), try @shortcuts.recipe_for(second))
  proof recipe_spec.recipe_for_product(
    @shortcuts.given, head.moves, first.moves, tail.moves, second.moves,
  )
  proof partner_is_forced(first.moves, second.moves, target.moves)
  proof product_keeps_ends(head.moves, tail.moves)
  head.times(tail)
}
