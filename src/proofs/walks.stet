// Why every word that can be built is accepted. Each given word still leads from the center back to
// it after folding. So does any product of them then, and cancelling only leaves out detours.

part of subgroup

proof fn built_words_return<S: Key + Copy + Owned>(
  steps: Steps<S>,
  given: [Word<S>],
  target: [Move<S>],
) {
  require is_reversible(steps)
  require every word in given { walk(steps, center, word.moves) == center }
  claim if can_build(given, target) { walk(steps, center, target) == center }

  prove every word in given { walk(steps, center, inverted(word.moves)) == center } by {
    walk_back(steps, center, word.moves, center)
  }

  prove every product: Product<S> {
    if product.is_over(given) {
      walk(steps, center, reduced(product.written_out())) == center
    }
  } by {
    walk_loops(steps, product.factors)
    walk_reduced(steps, product.written_out())
  }
}

proof fn path_survives<S: Key + Copy + Owned>(
  steps: Steps<S>,
  groups: [Size],
  edges: [Edge<Move<S>>],
  moves: [Move<S>],
  vertex: Size,
) {
  require are_steps_between(steps, groups, edges), vertex < groups.size, groups[center] == center
  require flower.leads_to(edges, moves, vertex)
  decreases moves.size
  claim walk(steps, center, moves) == groups[vertex]

  if moves.last() is some(last) {
    start = moves[..moves.size - 1]
    walk_one_more(steps, center, start, last)
    prove every edge in edges {
      if flower.leads_to(edges, start, edge.from) {
        walk(steps, center, start) == groups[edge.from]
      }
    } by {
      path_survives(steps, groups, edges, start, edge.from)
    }
  }
}

proof fn walk_join<S: Key + Copy + Owned>(steps: Steps<S>, from: Size, a: [Move<S>], b: [Move<S>]) {
  decreases a.size
  claim walk(steps, from, a + b)
    == if walk(steps, from, a) is some(middle) { walk(steps, middle, b) } else { none }

  if a.first() is some(first) and steps.get((from, first)) is some(next) {
    walk_join(steps, next, a[1..], b)
  }
}

proof fn walk_one_more<S: Key + Copy + Owned>(
  steps: Steps<S>,
  from: Size,
  moves: [Move<S>],
  next: Move<S>,
) {
  claim walk(steps, from, moves + [next])
    == if walk(steps, from, moves) is some(end) { steps.get((end, next)) } else { none }
}

proof fn step_back<S: Key + Copy + Owned>(steps: Steps<S>, from: Size, move: Move<S>, to: Size) {
  require is_reversible(steps), steps.get((from, move)) == to
  claim steps.get((to, move.opposite())) == from
}

proof fn walk_back<S: Key + Copy + Owned>(steps: Steps<S>, from: Size, moves: [Move<S>], to: Size) {
  require is_reversible(steps), walk(steps, from, moves) == to
  decreases moves.size
  claim walk(steps, to, inverted(moves)) == from

  if moves.last() is some(last) {
    start = moves[..moves.size - 1]
    walk_one_more(steps, from, start, last)

    // The way back undoes the last step, and then the others.
    if walk(steps, from, start) is some(previous) {
      step_back(steps, previous, last, to)
      prove inverted(moves)[0] == last.opposite() and inverted(moves)[1..] == inverted(start)
      walk_back(steps, from, start, previous)
    }
  }
}

proof fn walk_loops<S: Key + Copy + Owned>(steps: Steps<S>, factors: [List<Move<S>>]) {
  require every factor in factors { walk(steps, center, factor) == center }
  claim walk(steps, center, Product { factors }.written_out()) == center

  if factors.last() is some(last) {
    start = factors[..factors.size - 1]
    walk_loops(steps, start)
    walk_join(steps, center, Product { factors: start }.written_out(), last)
  }
}

proof fn walk_reduced<S: Key + Copy + Owned>(steps: Steps<S>, moves: [Move<S>]) {
  require is_reversible(steps), walk(steps, center, moves) is not none
  claim walk(steps, center, reduced(moves)) == walk(steps, center, moves)

  if moves.last() is some(last) {
    start = moves[..moves.size - 1]
    kept = reduced(start)
    walk_one_more(steps, center, start, last)
    walk_reduced(steps, start)
    walk_one_more(steps, center, kept, last)

    // A move that cancels leads back to where the walk was one step earlier.
    if kept.last() is some(top) and last == top.opposite() {
      rest = kept[..kept.size - 1]
      prove kept == rest + [top] and reduced(moves) == rest
      walk_one_more(steps, center, rest, top)
      if walk(steps, center, rest) is some(from) and steps.get((from, top)) is some(to) {
        step_back(steps, from, top, to)
      }
    }
  }
}
