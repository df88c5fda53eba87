// Finds the recipe of a target that's a product of two given words, without any working.
//
// Such a target is u v⁻¹, where each of u and v is a given word or the inverse of one. It's a start
// of u followed by an end of v⁻¹, however much has cancelled. So take any one of its moves. Either
// u has all the moves up to that one, or v⁻¹ has all those from it on. Only such words are tried,
// and each leaves just one word that could be its partner.

part proofs/pairs

import ./factors { Factors, Span, start_alike }
import ./fingerprint { Fingerprint, fingerprint_of }
import ./recipe_spec { Recipe, image, is_product_of_two, is_recipe }
import ./reduction { Move, inverted, is_reduced, reduced }
import ./shortcuts { Shortcuts }
import ./word { Word }

pub type Pairs {
  // These give each half of a pair its move in the recipe.
  pub readonly shortcuts: Shortcuts,
  factors: Factors,
  // One for each factor, in the same order.
  fingerprints: List<Fingerprint>,
  digests: Set<u64>,
}
  // Any given word or its inverse can be half of a pair.
  claim are_indexed(@shortcuts, @factors)
  // A word whose digest is missing is no factor.
  claim @fingerprints.size == @factors.words.size and every at, word in @factors.words {
    @fingerprints[at] == fingerprint_of(word.moves) and @digests.has(@fingerprints[at].digest())
  }

internal fn Pairs.of(take shortcuts: Shortcuts) -> Pairs {
  proved require every word in shortcuts.given { shortcuts.covers(word) }
  claim never panics
  claim terminates
  claim result.shortcuts.given == (old shortcuts).given

  sorted = Factors.of(shortcuts.distinct_words())
  fingerprints = sorted.words.map(word => Fingerprint.of(word))
  digests = Set.of(fingerprints.map(each => each.digest()))
  proof distinct_words_are_enough(shortcuts, sorted)
  Pairs { shortcuts, factors: sorted, fingerprints, digests }
}

// Returns a recipe of at most two moves. It may miss a target that has a shortcut.
pub fn Pairs.recipe_for(self, target: Word<Int>) -> Word<Int>? {
  claim never panics
  claim terminates
  claim if result is some(recipe) {
    is_recipe(@shortcuts.given, recipe.moves, target.moves) and recipe.moves.size <= 2
  } else {
    not @has_pair(target.moves)
      and (@shortcuts.covers(target) or not is_product_of_two(@shortcuts.given, target.moves))
  }

  if target.is_empty() { return Word<Int>.empty() }
  inverse = target.inverse()
  (firsts, seconds) = @candidates(target, inverse)

  // A search tries words in a pair's second place, which u has in the target's inverse, v u⁻¹.
  if @search(firsts, inverse) is some(recipe) {
    proof recipe_spec.recipe_for_inverse(@shortcuts.given, recipe.moves, inverse.moves)
    proof reduction.inverted_twice(target.moves)
    return recipe.inverse()
  }

  if @search(seconds, target) is some(recipe) { return recipe }

  proof no_pair_is_missed(self, target.moves, firsts, seconds)
  proof products_of_two_are_pairs(self, target)
  none
}

// The words that could be u, which start like the target, and those that could be v, which start
// like its inverse, as far as one move that both reach. Always narrowing the larger span finds the
// move that leaves about the fewest.
fn Pairs.candidates(self, target: Word<Int>, inverse: Word<Int>) -> (Span, Span) {
  proved require target.moves.size > 0 and inverse.moves.size == target.moves.size
  claim never panics
  claim terminates
  claim @factors.is_span_of(result.0, target.moves) and @factors.is_span_of(result.1, inverse.moves)
  claim result.0.depth + result.1.depth == target.moves.size + 1

  var firsts = @factors.narrowed(@factors.all(), target)
  var seconds = @factors.narrowed(@factors.all(), inverse)
  while firsts.depth + seconds.depth <= target.size() {
    invariant firsts.depth >= 1 and seconds.depth >= 1
    decreases target.moves.size + 1 - firsts.depth - seconds.depth

    if firsts.size() >= seconds.size() {
      firsts = @factors.narrowed(firsts, target)
    } else {
      seconds = @factors.narrowed(seconds, inverse)
    }
  }

  (firsts, seconds)
}

// Looks for a recipe u v⁻¹ for the target, with v in the span.
fn Pairs.search(self, span: Span, target: Word<Int>) -> Word<Int>? {
  proved require span.start <= span.end <= @factors.words.size
  claim never panics
  claim terminates
  claim if result is some(recipe) {
    is_recipe(@shortcuts.given, recipe.moves, target.moves) and recipe.moves.size <= 2
  } else {
    every at in span.start..span.end { not @has_partner(at, target.moves) }
  }

  of_target = Fingerprint.of(target)
  for at in span.start..span.end {
    invariant every tried in span.start..at { not @has_partner(tried, target.moves) }

    proof partner_has_digest(self, at, target.moves)

    // This rules out nearly every word that has no partner, without reading its moves.
    of_partner = of_target.times(@fingerprints[at])
    if not @digests.has(of_partner.digest()) { continue }
    if @recipe_with(@factors.words[at], target) is some(recipe) { return recipe }
  }

  none
}

// Returns the recipe u v⁻¹ for the target, if there's a u for this v.
fn Pairs.recipe_with(self, v: Word<Int>, target: Word<Int>) -> Word<Int>? {
  claim never panics
  claim terminates
  claim if result is some(recipe) {
    is_recipe(@shortcuts.given, recipe.moves, target.moves) and recipe.moves.size <= 2
  } else {
    every u: Word<Int> { not @are_partners(u, v, target.moves) }
  }

  // This only has to cancel v's moves. Finding v from u would push all the target's, and is slower.
  u = target.times(v)
  (for_u, for_v) = (try @shortcuts.recipe_for(u), try @shortcuts.recipe_for(v))
  proof recipe_spec.recipe_for_inverse(@shortcuts.given, for_v.moves, v.moves)
  proof recipe_spec.recipe_for_product(
    @shortcuts.given,
    for_u.moves,
    u.moves,
    inverted(for_v.moves),
    inverted(v.moves),
  )
  proof partner_is_forced(u.moves, v.moves, target.moves)
  proof product_keeps_ends(for_u.moves, inverted(for_v.moves))
  for_u.times(for_v.inverse())
}
