// Lemmas about cancellation.

part of reduction

pub proof fn reduced_stays<S: Key + Copy + Owned>(moves: [Move<S>]) {
  require is_reduced(moves)
  claim reduced(moves) == moves

  if moves.size > 0 { reduced_stays(moves[..moves.size - 1]) }
}

pub proof fn nothing_appears<S: Key + Copy + Owned>(moves: [Move<S>]) {
  claim every move in reduced(moves) { moves.has(move) }

  if moves.size > 0 { nothing_appears(moves[..moves.size - 1]) }
}

// Cancelling within each half first makes no difference.
pub proof fn reduced_join<S: Key + Copy + Owned>(a: [Move<S>], b: [Move<S>]) {
  claim reduced(a + b) == reduced(reduced(a) + b)
  claim reduced(a + b) == reduced(a + reduced(b))
  claim reduced(a + b) == reduced(reduced(a) + reduced(b))

  reduced_left(a, b)
  reduced_right(a, b)
}

proof fn reduced_left<S: Key + Copy + Owned>(a: [Move<S>], b: [Move<S>]) {
  claim reduced(a + b) == reduced(reduced(a) + b)

  if b.last() is some(last) {
    start = b[..b.size - 1]
    reduced_left(a, start)
  } else {
    reduced_stays(reduced(a))
  }
}

proof fn pair_cancels<S: Key + Copy + Owned>(moves: [Move<S>], move: Move<S>) {
  require is_reduced(moves)
  claim followed_by(followed_by(moves, move), move.inverse()) == moves
}

proof fn reduced_right<S: Key + Copy + Owned>(a: [Move<S>], b: [Move<S>]) {
  claim reduced(a + b) == reduced(a + reduced(b))

  if b.last() is some(last) {
    start = b[..b.size - 1]
    kept = reduced(start)
    reduced_right(a, start)

    // If the last move cancels one within b, that pair cancels after a too.
    if kept.last() is some(top) and last == top.inverse() {
      rest = kept[..kept.size - 1]
      pair_cancels(reduced(a + rest), top)
    }
  }
}

pub proof fn inverted_twice<S: Key + Copy + Owned>(moves: [Move<S>]) {
  claim inverted(inverted(moves)) == moves
}

pub proof fn inverted_cancels<S: Key + Copy + Owned>(moves: [Move<S>]) {
  claim reduced(moves + inverted(moves)).size == 0

  // The prover can do without some of these steps, but not for every type of symbol.
  if moves.last() is some(last) {
    start = moves[..moves.size - 1]
    turned = moves + [last.opposite()]
    inverted_cancels(start)

    // The pair in the middle cancels.
    prove reduced(turned) == reduced(start) by { pair_cancels(reduced(start), last) }

    // That leaves the start and its inverse.
    prove reduced(moves + inverted(moves)) == reduced(start + inverted(start)) by {
      prove moves + inverted(moves) == turned + inverted(start)
      reduced_left(turned, inverted(start))
      reduced_left(start, inverted(start))
    }
  }
}

// Going somewhere and straight back makes no difference, wherever it's done.
pub proof fn detour_cancels<S: Key + Copy + Owned>(a: [Move<S>], detour: [Move<S>], b: [Move<S>]) {
  claim reduced(a + detour + inverted(detour) + b) == reduced(a + b)
  claim reduced(a + inverted(detour) + detour + b) == reduced(a + b)

  reduced_middle(a, detour + inverted(detour), b)
  inverted_twice(detour)
  inverted_cancels(inverted(detour))
  reduced_middle(a, inverted(detour) + detour, b)
}

pub proof fn reduced_middle<S: Key + Copy + Owned>(a: [Move<S>], middle: [Move<S>], b: [Move<S>]) {
  claim reduced(a + middle + b) == reduced(a + reduced(middle) + b)

  reduced_right(a, middle)
  reduced_left(a + middle, b)
}

// A loop's second part is the path that brings that part to the front.
pub proof fn conjugating_swaps<S: Key + Copy + Owned>(a: [Move<S>], b: [Move<S>]) {
  claim conjugated(reduced(a + b), b) == reduced(b + a)

  reduced_middle(b, a + b, inverted(b))
  detour_cancels(b + a, b, [])
}

// However often a lasso is repeated, its stem is only travelled at the start and at the end.
pub proof fn repeated_lasso<S: Key + Copy + Owned>(stem: [Move<S>], core: [Move<S>], count: Int) {
  require count >= 1, core.size > 0, is_core(core), is_reduced(stem + core + inverted(stem))
  claim reduced(repeated(stem + core + inverted(stem), count))
    == stem + repeated(core, count) + inverted(stem)

  back = inverted(stem)
  lasso = stem + core + back
  if count > 1 {
    earlier = stem + repeated(core, count - 1)
    repeated_lasso(stem, core, count - 1)
    reduced_left(repeated(lasso, count - 1), lasso)
    detour_cancels(earlier, stem, core + back)
    reduced_stays(earlier + (core + back))
  }
}

pub proof fn inverted_join<S: Key + Copy + Owned>(a: [Move<S>], b: [Move<S>]) {
  claim inverted(a + b) == inverted(b) + inverted(a)
}

pub proof fn inverted_reduced<S: Key + Copy + Owned>(moves: [Move<S>]) {
  claim reduced(inverted(moves)) == reduced(inverted(reduced(moves)))

  kept = reduced(moves)
  detour_cancels(inverted(moves), kept, [])
  reduced_middle(inverted(moves), moves, inverted(kept))
  detour_cancels([], moves, inverted(kept))
}

pub proof fn inverse_of_reduced<S: Key + Copy + Owned>(moves: [Move<S>]) {
  claim inverted(reduced(moves)) == reduced(inverted(moves))

  inverted_reduced(moves)
  reduced_stays(inverted(reduced(moves)))
}

pub proof fn core_of_lasso<S: Key + Copy + Owned>(stem: [Move<S>], core: [Move<S>]) {
  require is_core(core)
  claim core_of(stem + core + inverted(stem)) == core

  if stem.size > 0 { core_of_lasso(stem[1..], core) }
}
