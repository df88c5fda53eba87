// Finds the recipe of a target that's a product of two given words, without any working.
//
// If the target is u v⁻¹, it's a start of u followed by an end of v⁻¹, however much has cancelled.
// So take any one of its moves. Either u has all the moves up to that one, or v⁻¹ has all those
// from it on. Only such words are tried, and each leaves just one word that could be its partner.

part proofs/pairs

import ./factors { Factors, Span, start_alike }
import ./fingerprint { Fingerprint, fingerprint_of }
import ./recipe_spec { is_recipe }
import ./reduction { Move, inverted, is_reduced, reduced }
import ./shortcuts { Shortcuts }
import ./word { Word }

pub type Pairs {
  factors: Factors,
  // One for each factor, in the same order.
  fingerprints: List<Fingerprint>,
  digests: Set<u64>,
}
  claim @fingerprints.size == @factors.words.size and every at, word in @factors.words {
    @fingerprints[at] == fingerprint_of(word.moves) and @digests.has(@fingerprints[at].digest())
  }

pub spec fn Pairs.has(self, moves: [Move<Int>]) -> Bool { @factors.has(moves) }

pub fn Pairs.of(given: [Word<Int>]) -> Pairs {
  claim never panics
  claim terminates
  claim every word in given { result.has(word.moves) and result.has(inverted(word.moves)) }

  sorted = Factors.of(given)
  fingerprints = sorted.words.map(word => Fingerprint.of(word))
  digests = Set.of(fingerprints.map(each => each.digest()))
  Pairs { factors: sorted, fingerprints, digests }
}

// Returns a recipe of at most two moves. The shortcuts have to be for the same words.
pub fn Pairs.recipe_for(self, target: Word<Int>, shortcuts: Shortcuts) -> Word<Int>? {
  claim never panics
  claim terminates
  claim if result is some(recipe) {
    is_recipe(shortcuts.given, recipe.moves, target.moves) and recipe.moves.size <= 2
  } else {
    not @has_pair(target.moves, shortcuts)
  }

  if target.is_empty() { return Word<Int>.empty() }
  undone = target.inverse()
  (firsts, seconds) = @candidates(target, undone)
  if @search(firsts, undone, shortcuts) is some(recipe) {
    proof reduction.inverted_twice(target.moves)
    return recipe
  }

  undoing = @search(seconds, target, shortcuts) else {
    proof no_pair_is_missed(self, shortcuts, target.moves, firsts, seconds)
    return none
  }

  proof recipe_spec.recipe_for_inverse(shortcuts.given, undoing.moves, undone.moves)
  undoing.inverse()
}

// The target is u v⁻¹, for two factors that the shortcuts can name.
pub spec fn Pairs.has_pair(self, target: [Move<Int>], shortcuts: Shortcuts) -> Bool {
  opaque

  any u in @factors.words {
    any v in @factors.words {
      shortcuts.covers(u) and shortcuts.covers(v) and reduced(u.moves + inverted(v.moves)) == target
    }
  }
}

// The words that start like the target, and those that start like its inverse, as far as one move
// that both reach. Always narrowing the larger span finds the move that leaves about the fewest.
fn Pairs.candidates(self, target: Word<Int>, undone: Word<Int>) -> (Span, Span) {
  proved require target.moves.size > 0 and undone.moves.size == target.moves.size
  claim never panics
  claim terminates
  claim @factors.is_span_of(result.0, target.moves) and @factors.is_span_of(result.1, undone.moves)
  claim result.0.depth + result.1.depth == target.moves.size + 1

  var firsts = @factors.narrowed(@factors.all(), target)
  var seconds = @factors.narrowed(@factors.all(), undone)
  while firsts.depth + seconds.depth <= target.size() {
    invariant firsts.depth >= 1 and seconds.depth >= 1
    decreases target.moves.size + 1 - firsts.depth - seconds.depth

    if firsts.size() >= seconds.size() {
      firsts = @factors.narrowed(firsts, target)
    } else {
      seconds = @factors.narrowed(seconds, undone)
    }
  }

  (firsts, seconds)
}

// Looks for a recipe u v⁻¹ for the inverse of `undone`, with u in the span.
fn Pairs.search(self, span: Span, undone: Word<Int>, shortcuts: Shortcuts) -> Word<Int>? {
  proved require span.start <= span.end <= @factors.words.size
  claim never panics
  claim terminates
  claim if result is some(recipe) {
    is_recipe(shortcuts.given, recipe.moves, inverted(undone.moves)) and recipe.moves.size <= 2
  } else {
    every at in span.start..span.end { not @has_partner(at, undone.moves, shortcuts) }
  }

  undoing = Fingerprint.of(undone)
  for at in span.start..span.end {
    invariant every tried in span.start..at { not @has_partner(tried, undone.moves, shortcuts) }

    proof partner_has_digest(self, at, undone.moves, shortcuts)

    // This rules out nearly every word that has no partner, without reading its moves.
    if not @digests.has(undoing.times(@fingerprints[at]).digest()) { continue }
    if recipe_from(@factors.words[at], undone, shortcuts) is some(recipe) { return recipe }
  }

  none
}

// Returns the recipe u v⁻¹ for the inverse of `undone`, if there's a v for this u.
fn recipe_from(u: Word<Int>, undone: Word<Int>, shortcuts: Shortcuts) -> Word<Int>? {
  claim never panics
  claim terminates
  claim if result is some(recipe) {
    is_recipe(shortcuts.given, recipe.moves, inverted(undone.moves)) and recipe.moves.size <= 2
  } else {
    every v: Word<Int> { not are_partners(u, v, undone.moves, shortcuts) }
  }

  v = undone.times(u)
  (first, second) = (try shortcuts.recipe_for(u), try shortcuts.recipe_for(v))
  proof recipe_spec.recipe_for_inverse(shortcuts.given, second.moves, v.moves)
  proof recipe_spec.recipe_for_product(
    shortcuts.given,
    first.moves,
    u.moves,
    inverted(second.moves),
    inverted(v.moves),
  )
  proof partner_is_forced(u.moves, v.moves, undone.moves)
  proof product_keeps_ends(first.moves, inverted(second.moves))
  first.times(second.inverse())
}
