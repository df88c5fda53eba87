// Why two words are conjugate exactly when one's core is a rotation of the other's.

part of word

spec fn is_rotation<S: Key + Copy + Owned>(a: [Move<S>], b: [Move<S>]) -> Bool {
  any shift in 0..=a.size { rotated(a, shift) == b }
}

proof fn rotations_chain<S: Key + Copy + Owned>(a: [Move<S>], b: [Move<S>], c: [Move<S>]) {
  require is_rotation(a, b), is_rotation(b, c)
  claim is_rotation(a, c)

  prove every first in 0..=a.size {
    every second in 0..=a.size { is_rotation(a, rotated(rotated(a, first), second)) }
  } by {
    total = if first + second <= a.size { first + second } else { first + second - a.size }
    prove rotated(rotated(a, first), second) == rotated(a, total)
  }
}

proof fn conjugations_chain<S: Key + Copy + Owned>(
  moves: [Move<S>],
  outer: [Move<S>],
  inner: [Move<S>],
) {
  claim conjugated(moves, outer + inner) == conjugated(conjugated(moves, inner), outer)

  reduction.inverted_join(outer, inner)
  reduction.reduced_middle(outer, inner + moves + inverted(inner), inverted(outer))
}

proof fn path_may_be_reduced<S: Key + Copy + Owned>(moves: [Move<S>], path: [Move<S>]) {
  claim conjugated(moves, reduced(path)) == conjugated(moves, path)

  reduction.reduced_join(reduced(path) + moves, inverted(path))
  reduction.inverted_reduced(path)
}

proof fn lassos_are_conjugate<S: Key + Copy + Owned>(
  stem: [Move<S>],
  head: [Move<S>],
  tail: [Move<S>],
  other_stem: [Move<S>],
) {
  spec lasso = stem + head + tail + inverted(stem)
  spec way_back = inverted(stem + head)
  claim conjugated(lasso, reduced(other_stem + way_back)) == conjugated(tail + head, other_stem)

  reduction.inverted_twice(stem + head)
  reduction.detour_cancels([], stem + head, tail + inverted(stem) + stem + head)
  reduction.detour_cancels(tail, stem, head)
  path_may_be_reduced(lasso, other_stem + way_back)
  conjugations_chain(lasso, other_stem, way_back)
  reduction.reduced_middle(other_stem, tail + head, inverted(other_stem))
}

proof fn rotated_cores_are_conjugate<S: Key + Copy + Owned>(
  moves: [Move<S>],
  stem: [Move<S>],
  core: [Move<S>],
  shift: Size,
  other: [Move<S>],
  other_stem: [Move<S>],
) {
  require moves == stem + core + inverted(stem), shift <= core.size, is_reduced(other)
  require other == other_stem + rotated(core, shift) + inverted(other_stem)

  spec way = moves[..stem.size + shift]
  claim conjugated(moves, reduced(other_stem + inverted(way))) == other

  (head, tail) = (core[..shift], core[shift..])

  // The way leads along the stem and the head of the core.
  prove moves == stem + head + tail + inverted(stem) and way == stem + head
  lassos_are_conjugate(stem, head, tail, other_stem)
  reduction.reduced_stays(other)
}

// One move makes the stem longer or shorter, unless it cancels at just one end. Then there's no
// stem, and the core turns by one place.
proof fn one_move_rotates_core<S: Key + Copy + Owned>(moves: [Move<S>], move: Move<S>) {
  require is_reduced(moves)
  claim is_rotation(core_of(moves), core_of(conjugated(moves, [move])))

  size = moves.size
  back = move.inverse()
  turned = conjugated(moves, [move])
  prove inverted([move]) == [back]
  prove rotated(core_of(moves), 0) == core_of(moves)
  if size == 0 {
    // The move meets its own inverse.
    reduction.inverted_cancels([move])
    return
  }

  // Both ends cancel.
  if moves[0] == back and moves[size - 1] == move {
    inside = moves[1..size - 1]
    prove turned == inside by {
      prove [move] + moves + [back] == [move] + [back] + (inside + [move] + [back])
      reduction.detour_cancels([], [move], inside + [move] + [back])
      reduction.detour_cancels(inside, [move], [])
      reduction.reduced_stays(inside)
    }

    return
  }

  // The first move goes to the end.
  if moves[0] == back {
    prove core_of(moves) == moves and core_of(turned) == rotated(moves, 1) by {
      prove [move] + moves + [back] == [move] + [back] + (moves[1..] + [back])
      reduction.detour_cancels([], [move], moves[1..] + [back])
      reduction.reduced_stays(moves[1..] + [back])
      prove turned == rotated(moves, 1)
    }

    return
  }

  // The last move goes to the front.
  if moves[size - 1] == move {
    prove core_of(moves) == moves and core_of(turned) == rotated(moves, size - 1) by {
      prove [move] + moves + [back] == [move] + moves[..size - 1] + [move] + [back]
      reduction.detour_cancels([move] + moves[..size - 1], [move], [])
      reduction.reduced_stays([move] + moves[..size - 1])
      prove turned == rotated(moves, size - 1)
    }

    return
  }

  // Nothing cancels, so the stem is one move longer.
  prove core_of(turned) == core_of(moves) by {
    reduction.reduced_stays([move] + moves + [back])

    // The old word is inside the two new moves.
    prove turned[1..size + 1] == moves
  }
}

proof fn conjugating_rotates_core<S: Key + Copy + Owned>(moves: [Move<S>], path: [Move<S>]) {
  require is_reduced(moves)
  decreases path.size
  claim is_rotation(core_of(moves), core_of(conjugated(moves, path)))

  if path.first() is some(first) {
    inner = conjugated(moves, path[1..])
    conjugating_rotates_core(moves, path[1..])
    conjugations_chain(moves, [first], path[1..])
    one_move_rotates_core(inner, first)
    rotations_chain(core_of(moves), core_of(inner), core_of(conjugated(inner, [first])))
  } else {
    reduction.reduced_stays(moves)
    prove rotated(core_of(moves), 0) == core_of(moves)
  }
}

proof fn no_path_between<S: Key + Copy + Owned>(moves: [Move<S>], other: [Move<S>]) {
  require is_reduced(moves), not is_rotation(core_of(moves), core_of(other))
  claim every path: Word<S> { conjugated(moves, path.moves) != other }

  prove every path: Word<S> { conjugated(moves, path.moves) != other } by {
    conjugating_rotates_core(moves, path.moves)
  }
}
