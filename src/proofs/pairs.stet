// Why the search for a pair misses none.

part of pairs

spec fn are_partners(
  u: Word<Int>,
  v: Word<Int>,
  undone: [Move<Int>],
  shortcuts: Shortcuts,
) -> Bool {
  opaque

  shortcuts.covers(u) and shortcuts.covers(v) and reduced(undone + u.moves) == v.moves
}

spec fn Pairs.has_partner(self, at: Int, undone: [Move<Int>], shortcuts: Shortcuts) -> Bool {
  opaque

  @factors.words.get(at) is some(u)
    and any v in @factors.words { are_partners(u, v, undone, shortcuts) }
}

proof fn partner_has_digest(index: Pairs, at: Int, undone: [Move<Int>], shortcuts: Shortcuts) {
  require 0 <= at < index.factors.words.size
  claim if index.has_partner(at, undone, shortcuts) {
    index.digests.has(fingerprint_of(undone).times(index.fingerprints[at]).digest())
  }

  fingerprint.fingerprints_multiply(undone, index.factors.words[at].moves)
}

// A target t is u v⁻¹ exactly when t⁻¹ u is v.
proof fn partner_is_forced(u: [Move<Int>], v: [Move<Int>], undone: [Move<Int>]) {
  require is_reduced(v), is_reduced(undone)
  claim (reduced(u + inverted(v)) == inverted(undone)) == (reduced(undone + u) == v)

  inverse_swaps(u, v)
  inverse_swaps(v, u)
  if reduced(undone + u) == v {
    reduction.reduced_join(undone + u, inverted(u))
    reduction.detour_cancels(undone, u, [])
  } else {
    reduction.inverted_twice(undone)
    reduction.reduced_join(v + inverted(u), u)
    reduction.detour_cancels(v, u, [])
    reduction.reduced_stays(v)
  }
}

proof fn inverse_swaps(u: [Move<Int>], v: [Move<Int>]) {
  claim inverted(reduced(u + inverted(v))) == reduced(v + inverted(u))

  reduction.inverse_of_reduced(u + inverted(v))
  reduction.inverted_join(u, inverted(v))
  reduction.inverted_twice(v)
}

// How many moves each word loses where they meet.
spec fn lost(a: [Move<Int>], b: [Move<Int>]) -> Int {
  decreases a.size
  claim 0 <= result <= min(a.size, b.size)

  if a.size == 0 or b.size == 0 or b[0] != a[a.size - 1].opposite() { return 0 }
  1 + lost(a[..a.size - 1], b[1..])
}

proof fn product_keeps_ends(a: [Move<Int>], b: [Move<Int>]) {
  require is_reduced(a), is_reduced(b)
  decreases a.size
  claim reduced(a + b) == a[..a.size - lost(a, b)] + b[lost(a, b)..]

  if lost(a, b) == 0 {
    reduction.reduced_stays(a + b)
  } else {
    (start, last, rest) = (a[..a.size - 1], a[a.size - 1], b[1..])
    prove reduced(a + b) == reduced(start + rest) by {
      prove a + b == start + [last] + inverted([last]) + rest
      reduction.detour_cancels(start, [last], rest)
    }

    product_keeps_ends(start, rest)
  }
}

proof fn one_word_reaches(u: [Move<Int>], v: [Move<Int>], depth: Size, other_depth: Size) {
  spec target = reduced(u + inverted(v))

  require is_reduced(u), is_reduced(v), depth + other_depth == target.size + 1

  claim start_alike(u, target, depth) or start_alike(v, inverted(target), other_depth)

  count = lost(u, inverted(v))
  (head, tail) = (u[..u.size - count], inverted(v)[count..])
  product_keeps_ends(u, inverted(v))
  if depth > head.size { prove inverted(tail) == v[..v.size - count] }
}

proof fn no_pair_is_missed(
  index: Pairs,
  shortcuts: Shortcuts,
  target: [Move<Int>],
  firsts: Span,
  seconds: Span,
) {
  spec undone = inverted(target)

  require index.factors.is_span_of(firsts, target), index.factors.is_span_of(seconds, undone)
  require firsts.depth + seconds.depth == target.size + 1
  require every at in firsts.start..firsts.end { not index.has_partner(at, undone, shortcuts) }
  require every at in seconds.start..seconds.end { not index.has_partner(at, target, shortcuts) }

  claim not index.has_pair(target, shortcuts)

  prove every i, u in index.factors.words {
    every j, v in index.factors.words {
      if shortcuts.covers(u) and shortcuts.covers(v) {
        reduced(u.moves + inverted(v.moves)) != target
      }
    }
  } by {
    prove index.has_partner(i, undone, shortcuts) by {
      reduction.inverted_twice(target)
      partner_is_forced(u.moves, v.moves, undone)
    }

    prove index.has_partner(j, target, shortcuts) by {
      inverse_swaps(u.moves, v.moves)
      partner_is_forced(v.moves, u.moves, target)
    }

    one_word_reaches(u.moves, v.moves, firsts.depth, seconds.depth)
  }
}
