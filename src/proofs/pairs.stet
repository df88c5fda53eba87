// Why the search for a pair misses none.

part of pairs

// Each given word has a shortcut, and it and its inverse are factors, unless they're empty.
spec fn are_indexed(shortcuts: Shortcuts, sorted: Factors) -> Bool {
  opaque

  every word in shortcuts.given {
    shortcuts.covers(word)
      and (word.moves.size == 0 or (sorted.has(word.moves) and sorted.has(inverted(word.moves))))
  }
}

proof fn distinct_words_are_enough(shortcuts: Shortcuts, sorted: Factors) {
  require every word in shortcuts.given { shortcuts.covers(word) }
  require every position, word in shortcuts.given {
    if shortcuts.is_first(position) { sorted.has(word.moves) and sorted.has(inverted(word.moves)) }
  }

  claim are_indexed(shortcuts, sorted)

  // If a word repeats another's inverse, its own inverse is that other word.
  prove every word in shortcuts.given { inverted(inverted(word.moves)) == word.moves } by {
    reduction.inverted_twice(word.moves)
  }
}

proof fn image_is_indexed(index: Pairs, move: Move<Int>) {
  spec given = index.shortcuts.given

  require 0 <= move.symbol() < given.size

  spec moves = image(given, move)
  claim is_reduced(moves) and (moves.size == 0 or index.factors.has(moves))
  claim every word: Word<Int> {
    if word.moves == moves { index.shortcuts.covers(word) }
  }

  reduction.inverted_twice(given[move.symbol()].moves)
}

// The target is u v⁻¹, for two factors that the shortcuts can name.
spec fn Pairs.has_pair(self, target: [Move<Int>]) -> Bool {
  opaque

  any u in @factors.words {
    any v in @factors.words {
      @shortcuts.covers(u)
        and @shortcuts.covers(v)
        and reduced(u.moves + inverted(v.moves)) == target
    }
  }
}

proof fn products_of_two_are_pairs(index: Pairs, target: Word<Int>) {
  spec given = index.shortcuts.given
  spec is_found = index.shortcuts.covers(target) or index.has_pair(target.moves)
  claim if is_product_of_two(given, target.moves) { is_found }

  prove every recipe: Recipe {
    if recipe.moves.size == 2 and is_recipe(given, recipe.moves, target.moves) { is_found }
  } by {
    (first, second) = (recipe.moves[0], recipe.moves[1])
    (u, v) = (image(given, first), image(given, second.inverse()))
    image_is_indexed(index, first)
    image_is_indexed(index, second)
    image_is_indexed(index, second.inverse())

    prove reduced(u + inverted(v)) == target.moves by {
      recipe_spec.substituted_pair(given, recipe.moves)
    }

    // If either word is empty, the target is the other one.
    prove u.size > 0 and v.size > 0 by {
      reduction.reduced_stays(u)
      reduction.reduced_stays(inverted(v))
    }
  }
}

spec fn Pairs.are_partners(self, u: Word<Int>, v: Word<Int>, target: [Move<Int>]) -> Bool {
  opaque

  @shortcuts.covers(u) and @shortcuts.covers(v) and reduced(target + v.moves) == u.moves
}

spec fn Pairs.has_partner(self, at: Int, target: [Move<Int>]) -> Bool {
  opaque

  @factors.words.get(at) is some(v) and any u in @factors.words { @are_partners(u, v, target) }
}

proof fn partner_has_digest(index: Pairs, at: Int, target: [Move<Int>]) {
  require 0 <= at < index.factors.words.size

  spec of_partner = fingerprint_of(target).times(index.fingerprints[at])
  claim if index.has_partner(at, target) { index.digests.has(of_partner.digest()) }

  fingerprint.fingerprints_multiply(target, index.factors.words[at].moves)
}

// A target t is u v⁻¹ exactly when t v is u.
proof fn partner_is_forced(u: [Move<Int>], v: [Move<Int>], target: [Move<Int>]) {
  require is_reduced(u), is_reduced(target)
  claim (reduced(u + inverted(v)) == target) == (reduced(target + v) == u)

  if reduced(target + v) == u {
    reduction.reduced_join(target + v, inverted(v))
    reduction.detour_cancels(target, v, [])
    reduction.reduced_stays(target)
  } else {
    reduction.reduced_join(u + inverted(v), v)
    reduction.detour_cancels(u, v, [])
    reduction.reduced_stays(u)
  }
}

proof fn inverse_swaps(u: [Move<Int>], v: [Move<Int>]) {
  claim inverted(reduced(u + inverted(v))) == reduced(v + inverted(u))

  reduction.inverse_of_reduced(u + inverted(v))
  reduction.inverted_join(u, inverted(v))
  reduction.inverted_twice(v)
}

// How many moves each word loses where they meet.
spec fn lost(a: [Move<Int>], b: [Move<Int>]) -> Int {
  decreases a.size
  claim 0 <= result <= min(a.size, b.size)

  if a.size == 0 or b.size == 0 or b[0] != a[a.size - 1].opposite() { return 0 }
  1 + lost(a[..a.size - 1], b[1..])
}

proof fn product_keeps_ends(a: [Move<Int>], b: [Move<Int>]) {
  require is_reduced(a), is_reduced(b)
  decreases a.size
  claim reduced(a + b) == a[..a.size - lost(a, b)] + b[lost(a, b)..]

  if lost(a, b) == 0 {
    reduction.reduced_stays(a + b)
  } else {
    (start, last, rest) = (a[..a.size - 1], a[a.size - 1], b[1..])
    prove reduced(a + b) == reduced(start + rest) by {
      prove a + b == start + [last] + inverted([last]) + rest
      reduction.detour_cancels(start, [last], rest)
    }

    product_keeps_ends(start, rest)
  }
}

proof fn one_word_reaches(u: [Move<Int>], v: [Move<Int>], depth: Size, other_depth: Size) {
  spec target = reduced(u + inverted(v))

  require is_reduced(u), is_reduced(v), depth + other_depth == target.size + 1

  claim start_alike(u, target, depth) or start_alike(v, inverted(target), other_depth)

  count = lost(u, inverted(v))
  (head, tail) = (u[..u.size - count], inverted(v)[count..])
  product_keeps_ends(u, inverted(v))
  if depth > head.size { prove inverted(tail) == v[..v.size - count] }
}

proof fn no_pair_is_missed(index: Pairs, target: [Move<Int>], firsts: Span, seconds: Span) {
  spec inverse = inverted(target)

  require index.factors.is_span_of(firsts, target), index.factors.is_span_of(seconds, inverse)
  require firsts.depth + seconds.depth == target.size + 1
  require every at in firsts.start..firsts.end { not index.has_partner(at, inverse) }
  require every at in seconds.start..seconds.end { not index.has_partner(at, target) }

  claim not index.has_pair(target)

  prove every i, u in index.factors.words {
    every j, v in index.factors.words {
      if index.shortcuts.covers(u) and index.shortcuts.covers(v) {
        reduced(u.moves + inverted(v.moves)) != target
      }
    }
  } by {
    prove index.has_partner(i, inverse) by {
      inverse_swaps(u.moves, v.moves)
      partner_is_forced(v.moves, u.moves, inverse)
    }

    prove index.has_partner(j, target) by { partner_is_forced(u.moves, v.moves, target) }

    one_word_reaches(u.moves, v.moves, firsts.depth, seconds.depth)
  }
}
