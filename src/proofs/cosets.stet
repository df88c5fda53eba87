// Why every word that's accepted can be built. Merging all the vertices whose routes meet is one
// way to fold the flower. `fold` only makes the merges that every way does, so it too only merges
// vertices whose routes meet. A walk's moves then always meet the route to where it has got.

part of subgroup

// For each vertex, the lowest one whose route meets its own.
spec fn coset_numbers<S: Key + Copy + Owned>(given: [Word<S>], routes: [List<Move<S>>]) -> [Size] {
  require routes.size <= list_limit

  routes.map(route => Size(routes.find_where(other => routes_meet(given, other, route)) else 0))
}

proof fn numbers_name_cosets<S: Key + Copy + Owned>(
  given: [Word<S>],
  routes: [List<Move<S>>],
  a: Size,
  b: Size,
) {
  require routes.size <= list_limit, a < routes.size, b < routes.size

  spec cosets = coset_numbers(given, routes)
  claim (cosets[a] == cosets[b]) == routes_meet(given, routes[a], routes[b])

  products.route_meets_itself(given, routes[a])
  (first_of_a, first_of_b) = (routes[cosets[a]], routes[cosets[b]])
  if cosets[a] == cosets[b] { products.meeting_is_mutual(given, first_of_a, routes[a]) }

  if routes_meet(given, routes[a], routes[b]) {
    products.meetings_chain(given, first_of_a, routes[a], routes[b])
    products.meetings_chain(given, first_of_b, routes[b], routes[a])
  }
}

proof fn cosets_are_folded<S: Key + Copy + Owned>(
  given: [Word<S>],
  routes: [List<Move<S>>],
  edges: [Edge<Move<S>>],
) {
  require routes.size <= list_limit, flower.follows_routes(edges, given, routes)

  spec cosets = coset_numbers(given, routes)
  claim folding.is_folded(edges, cosets)

  prove every a in edges {
    every b in edges {
      if cosets[a.from] == cosets[b.from] and a.label == b.label { cosets[a.to] == cosets[b.to] }
    }
  } by {
    (across_a, across_b) = (routes[a.from] + [a.label], routes[b.from] + [b.label])
    numbers_name_cosets(given, routes, a.from, b.from)
    products.same_step_meets(given, routes[a.from], routes[b.from], a.label)
    products.meetings_chain(given, across_a, across_b, routes[b.to])
    products.meeting_is_mutual(given, across_a, routes[a.to])

    // So the routes to the two edges' far ends meet.
    products.meetings_chain(given, routes[a.to], across_a, routes[b.to])
  }
}

proof fn folding_keeps_routes<S: Key + Copy + Owned>(
  steps: Steps<S>,
  groups: [Size],
  edges: [Edge<Move<S>>],
  given: [Word<S>],
  routes: [List<Move<S>>],
) {
  require routes.size <= list_limit, groups.size == routes.size
  require flower.follows_routes(edges, given, routes), are_steps_between(steps, groups, edges)
  require every vertex, group in groups {
    group <= vertex and coset_numbers(given, routes)[vertex] == coset_numbers(given, routes)[group]
  }

  claim follows_routes(steps, given, routes)

  prove every edge in edges {
    routes_meet(given, routes[groups[edge.from]] + [edge.label], routes[groups[edge.to]])
  } by {
    (from, to) = (routes[groups[edge.from]], routes[groups[edge.to]])
    numbers_name_cosets(given, routes, edge.to, groups[edge.to])
    products.same_step_meets(given, from, routes[edge.from], edge.label)
    products.meetings_chain(
      given,
      from + [edge.label],
      routes[edge.from] + [edge.label],
      routes[edge.to],
    )
  }
}

proof fn walk_meets_route<S: Key + Copy + Owned>(
  steps: Steps<S>,
  given: [Word<S>],
  routes: [List<Move<S>>],
  moves: [Move<S>],
  end: Size,
) {
  require follows_routes(steps, given, routes), walk(steps, center, moves) == end
  decreases moves.size
  claim end < routes.size and routes_meet(given, moves, routes[end])

  products.route_meets_itself(given, moves)
  if moves.last() is some(last) {
    start = moves[..moves.size - 1]
    walk_one_more(steps, center, start, last)
    if walk(steps, center, start) is some(previous) {
      walk_meets_route(steps, given, routes, start, previous)
      products.same_step_meets(given, start, routes[previous], last)
      products.meetings_chain(given, moves, routes[previous] + [last], routes[end])
    }
  }
}

proof fn returning_words_are_built<S: Key + Copy + Owned>(
  steps: Steps<S>,
  given: [Word<S>],
  routes: [List<Move<S>>],
  target: [Move<S>],
) {
  require follows_routes(steps, given, routes), reduction.is_reduced(target)
  claim if walk(steps, center, target) == center { can_build(given, target) }

  if walk(steps, center, target) == center {
    walk_meets_route(steps, given, routes, target, center)
    reduction.reduced_stays(target)
  }
}
