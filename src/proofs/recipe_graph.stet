// Why a folded diagram's atlas has just the right recipes, and its loops are relations.

part of recipe_graph

spec fn is_on_route(map: Atlas, petals: [Word<Int>], routes: [List<Move<Int>>]) -> Bool {
  opaque

  center < routes.size
    and routes[center].size == 0
    and every start, step in map.steps { step.as_arc(start).is_on_route(petals, routes) }
}

// Each word leads from the center back to it, and its recipe is its position.
spec fn reads_all(reading: Reading, given: [Word<Int>]) -> Bool {
  opaque

  reading.atlas.is_reversible() and given.size <= list_limit and every position, word in given {
    reading.leads(center, word.moves, [Move<Int>.forward(position)], center)
  }
}

spec fn is_atlas_of(map: Atlas, folded: Diagram) -> Bool {
  map.is_drawn_from(folded.arcs)
    and every arc in folded.arcs { arc.role is not :bridge and map.has(arc) }
}

proof fn atlas_is_sound(map: Atlas, folded: Diagram) {
  require is_atlas_of(map, folded)
  claim every _, step in map.steps { folded.table.holds(step.piece) }
  claim is_on_route(map, folded.given, folded.routes)

  prove every arc in folded.arcs {
    folded.table.holds(arc.piece.inverse())
      and arc.flipped().is_on_route(folded.given, folded.routes)
  } by {
    diagram.flipped_is_on_route(folded.given, folded.routes, arc)
  }
}

proof fn atlas_is_complete(reading: Reading, folded: Diagram, given: [Word<Int>]) {
  require is_atlas_of(reading.atlas, folded), folded.added == given.size, given.size <= list_limit
  require are_among(folded.given, given), every word in given { is_covered(folded.given, word) }
  require if reading.is_exact {
    (every petal in folded.given { petal.moves.size > 0 })
      and every arc in folded.arcs { arc.role is not :relation }
  }

  claim reads_all(reading, given)

  atlas.whole_atlas_is_reversible(reading.atlas, folded.arcs)
  diagram.own_atlas_fits(folded, reading)
  prove every position, word in given {
    reading.leads(center, word.moves, [Move<Int>.forward(position)], center)
  } by {
    if not reading.is_exact {
      covered_word_returns(reading, folded.given, folded.added, word, [Move<Int>.forward(position)])
    }
  }
}

proof fn covered_word_returns(
  reading: Reading,
  petals: [Word<Int>],
  count: Size,
  word: Word<Int>,
  ignored: [Move<Int>],
) {
  require reading.atlas.is_reversible(), not reading.is_exact, is_covered(petals, word)
  require count == petals.size, diagram.reads_petals(reading, petals, count)
  claim reading.leads(center, word.moves, ignored, center)

  if word.moves.size == 0 { return }
  twin = petals.find_where(
    petal => petal.moves == word.moves or petal.moves == inverted(word.moves)
  ) else return
  atlas.leads_back(reading, center, petals[twin].moves, [Move<Int>.forward(twin)], center)
  reduction.inverted_twice(word.moves)
}

proof fn recipe_is_read_back(reading: Reading, given: [Word<Int>], recipe: [Move<Int>]) {
  require reads_all(reading, given), every move in recipe { 0 <= move.symbol() < given.size }
  decreases recipe.size
  claim reading.leads(center, substituted(given, recipe), recipe, center)

  last = recipe.last() else return
  start = recipe[..recipe.size - 1]
  recipe_is_read_back(reading, given, start)
  atlas.leads_back(
    reading,
    center,
    given[last.symbol()].moves,
    [Move<Int>.forward(last.symbol())],
    center,
  )
  atlas.leads_on(
    reading,
    center,
    substituted(given, start),
    start,
    center,
    recipe_spec.image(given, last),
    [last],
    center,
  )
}

proof fn target_is_read_back(
  reading: Reading,
  given: [Word<Int>],
  recipe: [Move<Int>],
  target: [Move<Int>],
) {
  require reads_all(reading, given), is_recipe(given, recipe, target)
  claim reading.atlas.trip(center, target) is some(trip)
    and trip.to == center
    and (not reading.is_exact or reduced(trip.recipe) == reduced(recipe))

  recipe_is_read_back(reading, given, recipe)
  atlas.leads_directly(reading, center, substituted(given, recipe), recipe, recipe, center)
}

proof fn exact_reading_rules_out_relations(reading: Reading, given: [Word<Int>]) {
  require reads_all(reading, given), reading.is_exact
  claim not has_relation(given)

  prove every recipe: Recipe {
    if is_relation(given, recipe.moves) { recipe.moves.size == 0 }
  } by {
    target_is_read_back(reading, given, recipe.moves, [])
    reduction.reduced_stays(recipe.moves)
  }
}

proof fn trip_is_on_route(
  map: Atlas,
  petals: [Word<Int>],
  routes: [List<Move<Int>>],
  moves: [Move<Int>],
  trip: Trip,
) {
  require is_on_route(map, petals, routes), map.trip(center, moves) == trip
  decreases moves.size
  claim trip.to < routes.size and builds(petals, trip.recipe, between([], moves, routes[trip.to]))

  last = moves.last() else return
  start = moves[..moves.size - 1]
  shorter = map.trip(center, start) else return
  step = map.steps.get((shorter.to, last)) else return
  trip_is_on_route(map, petals, routes, start, shorter)
  prove step.as_arc((shorter.to, last)).is_on_route(petals, routes)
  (middle, back) = (routes[shorter.to], routes[step.to])
  (a, b) = (between([], start, middle), between(middle, [last], back))
  recipe_spec.builds_product(petals, shorter.recipe, a, step.piece.moves, b, trip.recipe)
  diagram.between_chain([], start, middle, [last], back, moves)
}

proof fn built_from_petals(
  petals: [Word<Int>],
  given: [Word<Int>],
  recipe: [Move<Int>],
  moves: [Move<Int>],
) {
  require are_among(petals, given), builds(petals, recipe, moves)
  claim is_recipe(given, reduced(recipe), reduced(moves))
}

// Once it's cancelled, it's a relation.
pub spec fn relates(given: [Word<Int>], piece: Piece) -> Bool {
  opaque

  is_relation(given, reduced(piece.moves))
}

proof fn loops_are_relations(folded: Diagram, given: [Word<Int>]) {
  require are_among(folded.given, given)
  claim every index, arc in folded.arcs {
    if arc.role is :relation { relates(given, arc.piece) }
  } by {
    route = folded.routes[arc.from]
    diagram.loop_is_not_empty(folded, index)
    prove arc.is_on_route(folded.given, folded.routes)
    reduction.inverted_cancels(route)
  }
}

// If nothing was left out and no loop closed, the atlas reads every recipe back from what it
// builds.
proof fn no_relation_is_missed(map: Atlas, folded: Diagram, kept: Petals) {
  require is_atlas_of(map, folded), folded.given == kept.words, folded.added == kept.words.size
  claim if kept.has_every_word() and (every arc in folded.arcs { arc.role is not :relation }) {
    not has_relation(kept.given)
  } by {
    atlas_is_complete(Reading { atlas: map, is_exact: true }, folded, kept.given)
    exact_reading_rules_out_relations(Reading { atlas: map, is_exact: true }, kept.given)
  }
}

proof fn round_trips_are_recipes(graph: RecipeGraph, target: Word<Int>) {
  claim if graph.atlas.trip(center, target.moves) is some(trip) and trip.to == center {
    is_recipe(graph.given, reduced(trip.recipe), target.moves)
      and has_recipe(graph.given, target.moves)
  } else {
    not has_recipe(graph.given, target.moves)
  }

  if graph.atlas.trip(center, target.moves) is some(found) and found.to == center {
    trip_is_on_route(graph.atlas, graph.petals, graph.routes, target.moves, found)
    built_from_petals(graph.petals, graph.given, found.recipe, target.moves)
    reduction.reduced_stays(target.moves)
  } else {
    prove every recipe: Recipe { not is_recipe(graph.given, recipe.moves, target.moves) } by {
      if is_recipe(graph.given, recipe.moves, target.moves) {
        target_is_read_back(
          Reading { atlas: graph.atlas, is_exact: false },
          graph.given,
          recipe.moves,
          target.moves,
        )
      }
    }
  }
}
