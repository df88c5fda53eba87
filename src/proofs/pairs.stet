// Why the search for a pair misses none.

part of pairs

// Each given word has a shortcut, and it and its inverse are factors, unless they're empty.
spec fn are_indexed(shortcuts: Shortcuts, sorted: Factors) -> Bool {
  opaque

  every word in shortcuts.given {
    shortcuts.covers(word)
      and (word.moves.size == 0 or (sorted.has(word.moves) and sorted.has(inverted(word.moves))))
  }
}

proof fn distinct_words_are_enough(shortcuts: Shortcuts, sorted: Factors) {
  require every word in shortcuts.given { shortcuts.covers(word) }
  require every position, word in shortcuts.given {
    if shortcuts.is_first(position) { sorted.has(word.moves) and sorted.has(inverted(word.moves)) }
  }

  claim are_indexed(shortcuts, sorted)

  prove every word in shortcuts.given { inverted(inverted(word.moves)) == word.moves } by {
    reduction.inverted_twice(word.moves)
  }
}

// The moves are those of a factor that has a shortcut.
spec fn Pairs.can_name(self, moves: [Move<Int>]) -> Bool {
  opaque

  any word in @factors.words { word.moves == moves and @shortcuts.covers(word) }
}

spec fn Pairs.can_pair(self, moves: [Move<Int>]) -> Bool {
  @can_name(moves) and @can_name(inverted(moves))
}

spec fn Pairs.has_pair(self, target: [Move<Int>]) -> Bool {
  opaque

  any u in @factors.words {
    any v in @factors.words {
      @can_pair(u.moves) and @can_pair(v.moves) and reduced(u.moves + v.moves) == target
    }
  }
}

proof fn image_is_indexed(index: Pairs, move: Move<Int>) {
  spec given = index.shortcuts.given

  require 0 <= move.symbol() < given.size

  spec moves = image(given, move)
  claim is_reduced(moves)
  claim moves.size == 0 or (index.factors.has(moves) and index.can_pair(moves))
  claim every word: Word<Int> {
    if word.moves == moves { index.shortcuts.covers(word) }
  }

  reduction.inverted_twice(given[move.symbol()].moves)
}

proof fn products_of_two_are_pairs(index: Pairs, target: Word<Int>) {
  spec given = index.shortcuts.given
  spec is_found = index.shortcuts.covers(target) or index.has_pair(target.moves)
  claim if is_product_of_two(given, target.moves) { is_found }

  prove every recipe: Recipe {
    if recipe.moves.size == 2 and is_recipe(given, recipe.moves, target.moves) { is_found }
  } by {
    (u, v) = (image(given, recipe.moves[0]), image(given, recipe.moves[1]))
    image_is_indexed(index, recipe.moves[0])
    image_is_indexed(index, recipe.moves[1])
    prove reduced(u + v) == target.moves by { recipe_spec.substituted_pair(given, recipe.moves) }

    // If either word is empty, the target is the other one.
    prove u.size > 0 and v.size > 0 by {
      reduction.reduced_stays(u)
      reduction.reduced_stays(v)
    }
  }
}

spec fn Pairs.are_partners(self, u: Word<Int>, v: Word<Int>, target: [Move<Int>]) -> Bool {
  opaque

  @shortcuts.covers(u) and @shortcuts.covers(v) and reduced(inverted(u.moves) + target) == v.moves
}

spec fn Pairs.has_partner(self, at: Int, target: [Move<Int>]) -> Bool {
  opaque

  @factors.words.get(at) is some(u) and any v in @factors.words { @are_partners(u, v, target) }
}

proof fn partner_has_digest(index: Pairs, at: Int, target: [Move<Int>]) {
  require 0 <= at < index.factors.words.size

  spec of_partner = index.fingerprints[at].inverse().times(fingerprint_of(target))
  claim if index.has_partner(at, target) { index.digests.has(of_partner.digest()) }

  u = index.factors.words[at].moves
  prove fingerprint_of(reduced(inverted(u) + target)) == of_partner by {
    fingerprint.fingerprints_invert(u)
    fingerprint.fingerprints_multiply(inverted(u), target)
  }
}

// A target t is u v exactly when u⁻¹ t is v.
proof fn partner_is_forced(u: [Move<Int>], v: [Move<Int>], target: [Move<Int>]) {
  require is_reduced(v), is_reduced(target)
  claim (reduced(u + v) == target) == (reduced(inverted(u) + target) == v)

  if reduced(u + v) == target {
    reduction.reduced_join(inverted(u), u + v)
    reduction.detour_cancels([], u, v)
    reduction.reduced_stays(v)
  } else {
    reduction.reduced_join(u, inverted(u) + target)
    reduction.detour_cancels([], u, target)
    reduction.reduced_stays(target)
  }
}

proof fn inverse_swaps(u: [Move<Int>], v: [Move<Int>]) {
  claim inverted(reduced(u + v)) == reduced(inverted(v) + inverted(u))

  reduction.inverse_of_reduced(u + v)
  reduction.inverted_join(u, v)
}

// How many moves each word loses where they meet.
spec fn lost(a: [Move<Int>], b: [Move<Int>]) -> Int {
  decreases a.size
  claim 0 <= result <= min(a.size, b.size)

  if a.size == 0 or b.size == 0 or b[0] != a[a.size - 1].opposite() { return 0 }
  1 + lost(a[..a.size - 1], b[1..])
}

proof fn product_keeps_ends(a: [Move<Int>], b: [Move<Int>]) {
  require is_reduced(a), is_reduced(b)
  decreases a.size
  claim reduced(a + b) == a[..a.size - lost(a, b)] + b[lost(a, b)..]

  if lost(a, b) == 0 {
    reduction.reduced_stays(a + b)
  } else {
    (start, last, rest) = (a[..a.size - 1], a[a.size - 1], b[1..])
    prove reduced(a + b) == reduced(start + rest) by {
      prove a + b == start + [last] + inverted([last]) + rest
      reduction.detour_cancels(start, [last], rest)
    }

    product_keeps_ends(start, rest)
  }
}

proof fn one_word_reaches(u: [Move<Int>], v: [Move<Int>], depth: Size, other_depth: Size) {
  spec target = reduced(u + v)

  require is_reduced(u), is_reduced(v), depth + other_depth == target.size + 1

  claim start_alike(u, target, depth) or start_alike(inverted(v), inverted(target), other_depth)

  count = lost(u, v)
  (head, tail) = (u[..u.size - count], v[count..])
  product_keeps_ends(u, v)
  if depth > head.size { prove inverted(tail) == inverted(v)[..v.size - count] }
}

// The span has the factors that start like the target, and none of them has a partner.
spec fn Pairs.has_no_pair_in(self, span: Span, target: [Move<Int>]) -> Bool {
  @factors.is_span_of(span, target)
    and every at in span.start..span.end { not @has_partner(at, target) }
}

proof fn pair_starts_elsewhere(index: Pairs, span: Span, u: [Move<Int>], v: [Move<Int>]) {
  spec target = reduced(u + v)

  require index.can_name(u), index.can_name(v), index.has_no_pair_in(span, target)

  claim not start_alike(u, target, span.depth)

  partner_is_forced(u, v, target)
  prove every at, word in index.factors.words {
    if word.moves == u { index.has_partner(at, target) }
  }
}

proof fn no_pair_is_missed(index: Pairs, target: [Move<Int>], starts: Span, ends: Span) {
  require index.has_no_pair_in(starts, target), index.has_no_pair_in(ends, inverted(target))
  require starts.depth + ends.depth == target.size + 1
  claim not index.has_pair(target)

  prove every u in index.factors.words {
    every v in index.factors.words {
      if index.can_pair(u.moves) and index.can_pair(v.moves) {
        reduced(u.moves + v.moves) != target
      }
    }
  } by {
    pair_starts_elsewhere(index, starts, u.moves, v.moves)
    inverse_swaps(u.moves, v.moves)
    pair_starts_elsewhere(index, ends, inverted(v.moves), inverted(u.moves))
    one_word_reaches(u.moves, v.moves, starts.depth, ends.depth)
  }
}
