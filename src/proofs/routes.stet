// Why every recipe is right. Each arc's piece builds the loop through that arc, and that stays true
// as arcs are flipped and joined.

part of diagram

// It does just what the first arc and then the second would.
spec fn Arc.is_joined(self, first: Arc, second: Arc) -> Bool {
  @from == first.from
    and first.to == second.from
    and @to == second.to
    and reduced(@moves()) == reduced(first.moves() + second.moves())
    and reduced(@piece.moves) == reduced(first.piece.moves + second.piece.moves)
}

// A slide can be undone, by sliding back along the same rail.
proof fn slid_is_joined(arc: Arc, rail: Arc, slid: Arc) {
  require arc.can_slide(rail), slid.is_slid(arc, rail)
  require reduced(slid.piece.moves) == reduced(arc.piece.moves + rail.piece.moves)
  claim slid.is_joined(arc, rail) and arc.is_joined(slid, rail.flipped())

  product_is_undone(arc.piece.moves, rail.piece.moves, slid.piece.moves)
}

proof fn product_is_undone(a: [Move<Int>], b: [Move<Int>], both: [Move<Int>]) {
  require reduced(both) == reduced(a + b)
  claim reduced(a) == reduced(both + inverted(b))

  reduction.reduced_join(a + b, inverted(b))
  reduction.detour_cancels(a, b, [])
}

proof fn flipped_moves(arc: Arc) { claim arc.flipped().moves() == inverted(arc.moves()) }

proof fn between_back(out: [Move<Int>], moves: [Move<Int>], back: [Move<Int>]) {
  claim inverted(between(out, moves, back)) == between(back, inverted(moves), out)
}

pub proof fn between_chain(
  out: [Move<Int>],
  a: [Move<Int>],
  middle: [Move<Int>],
  b: [Move<Int>],
  back: [Move<Int>],
  both: [Move<Int>],
) {
  require reduced(both) == reduced(a + b)
  claim reduced(between(out, a, middle) + between(middle, b, back))
    == reduced(between(out, both, back))

  reduction.detour_cancels(out + a, middle, b + inverted(back))
  reduction.reduced_middle(out, a + b, inverted(back))
  reduction.reduced_middle(out, both, inverted(back))
}

proof fn route_grows(arcs: [Arc], given: [Word<Int>], routes: [List<Move<Int>>], added: Arc) {
  require every arc in arcs { arc.is_on_route(given, routes) }
  require added.from < routes.size, added.to == routes.size, added.piece.moves.size == 0

  spec route = routes[added.from] + added.moves()
  claim every arc in arcs { arc.is_on_route(given, routes + [route]) }
  claim added.is_on_route(given, routes + [route])

  reduction.inverted_cancels(route)
}

pub proof fn flipped_is_on_route(given: [Word<Int>], routes: [List<Move<Int>>], arc: Arc) {
  require arc.is_on_route(given, routes)
  claim arc.flipped().is_on_route(given, routes)

  flipped_moves(arc)
  between_back(routes[arc.from], arc.moves(), routes[arc.to])
  recipe_spec.builds_inverse(
    given,
    arc.piece.moves,
    between(routes[arc.from], arc.moves(), routes[arc.to]),
  )
}

proof fn joined_is_on_route(
  given: [Word<Int>],
  routes: [List<Move<Int>>],
  first: Arc,
  second: Arc,
  both: Arc,
) {
  require first.is_on_route(given, routes), second.is_on_route(given, routes)
  require both.is_joined(first, second)
  claim both.is_on_route(given, routes)

  (out, middle, back) = (routes[first.from], routes[first.to], routes[second.to])
  (a, b) = (between(out, first.moves(), middle), between(middle, second.moves(), back))
  recipe_spec.builds_product(given, first.piece.moves, a, second.piece.moves, b, both.piece.moves)
  between_chain(out, first.moves(), middle, second.moves(), back, both.moves())
}
