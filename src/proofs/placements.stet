// Why folding loses nothing. Wherever a changed diagram can be laid on an atlas, so can the one
// before it, and in the end the flower. So the atlas still has a loop for each given word.

part of diagram

// Where a vertex lies in an atlas, and what makes up the difference between their recipes.
pub spec data Place { vertex: Size, offset: List<Move<Int>> }

// A vertex lies on its namesake, unless it has been moved.
pub spec data Placement { reading: Reading, moved: SpecMap<Size, Place> }

spec fn Placement.of(self, vertex: Size) -> Place {
  if vertex != center and @moved.get(vertex) is some(place) {
    place
  } else {
    Place { vertex, offset: [] }
  }
}

spec fn Placement.leads(
  self,
  from: Size,
  moves: [Move<Int>],
  recipe: [Move<Int>],
  to: Size,
) -> Bool {
  @reading.leads(
    @of(from).vertex,
    moves,
    between(@of(from).offset, recipe, @of(to).offset),
    @of(to).vertex,
  )
}

spec fn Placement.follows(self, arc: Arc) -> Bool {
  opaque

  @leads(arc.from, arc.moves(), arc.piece.moves, arc.to)
}

spec fn Placement.fits(self, arcs: [Arc]) -> Bool {
  @reading.atlas.is_reversible() and every arc in arcs {
    if arc.is_live() { @follows(arc) } else { arc.role is :spent or not @reading.is_exact }
  }
}

// Wherever the arcs fit, these moves lead from the center to this vertex.
spec fn has_path(arcs: [Arc], moves: [Move<Int>], recipe: [Move<Int>], to: Size) -> Bool {
  opaque

  every placement: Placement {
    if placement.fits(arcs) { placement.leads(center, moves, recipe, to) }
  }
}

// Each of the first words is empty, or has a loop whose recipe is just its position.
spec fn has_petals(arcs: [Arc], given: [Word<Int>], count: Size) -> Bool {
  opaque

  every placement: Placement {
    if placement.fits(arcs) { reads_petals(placement.reading, given, count) }
  }
}

pub spec fn reads_petals(reading: Reading, given: [Word<Int>], count: Size) -> Bool {
  opaque

  count <= given.size and every position in 0..count {
    given[position].moves.size == 0
      or reading.leads(center, given[position].moves, [Move<Int>.forward(position)], center)
  }
}

proof fn leads_across(
  placement: Placement,
  from: Size,
  moves: [Move<Int>],
  recipe: [Move<Int>],
  arc: Arc,
  both: [Move<Int>],
) {
  require placement.reading.atlas.is_reversible()
  require placement.leads(from, moves, recipe, arc.from), placement.follows(arc)
  require reduced(both) == reduced(recipe + arc.piece.moves)
  claim placement.leads(from, moves + arc.moves(), both, arc.to)
  claim placement.leads(from, reduced(moves + arc.moves()), both, arc.to)

  (start, middle, end) = (placement.of(from), placement.of(arc.from), placement.of(arc.to))
  a = between(start.offset, recipe, middle.offset)
  b = between(middle.offset, arc.piece.moves, end.offset)
  atlas.leads_on(
    placement.reading,
    start.vertex,
    moves,
    a,
    middle.vertex,
    arc.moves(),
    b,
    end.vertex,
  )
  between_chain(start.offset, recipe, middle.offset, arc.piece.moves, end.offset, both)
  whole = between(start.offset, both, end.offset)
  atlas.leads_directly(
    placement.reading,
    start.vertex,
    moves + arc.moves(),
    a + b,
    whole,
    end.vertex,
  )
}

proof fn path_grows(arcs: [Arc], moves: [Move<Int>], added: Arc) {
  require has_path(arcs, moves, [], added.from), added.is_live()
  claim has_path(arcs + [added], moves + added.moves(), added.piece.moves, added.to)

  prove every placement: Placement {
    if placement.fits(arcs + [added]) {
      placement.leads(center, moves + added.moves(), added.piece.moves, added.to)
    }
  } by {
    leads_across(placement, center, moves, [], added, added.piece.moves)
  }
}

proof fn one_more_petal(arcs: [Arc], given: [Word<Int>], position: Size) {
  require has_petals(arcs, given, position), position < given.size, position < list_limit

  spec moves = given[position].moves

  require moves.size == 0 or has_path(arcs, moves, [Move<Int>.forward(position)], center)

  claim has_petals(arcs, given, position + 1)
}

proof fn petals_survive_push(arcs: [Arc], given: [Word<Int>], count: Size, added: Arc) {
  require has_petals(arcs, given, count)
  claim has_petals(arcs + [added], given, count)
}

proof fn follows_back(placement: Placement, arc: Arc) {
  require placement.reading.atlas.is_reversible(), placement.follows(arc)
  claim placement.follows(arc.flipped())

  (start, end) = (placement.of(arc.from), placement.of(arc.to))
  recipe = between(start.offset, arc.piece.moves, end.offset)
  between_back(start.offset, arc.piece.moves, end.offset)
  atlas.leads_back(placement.reading, start.vertex, arc.moves(), recipe, end.vertex)
}

proof fn petals_survive_flip(arcs: [Arc], given: [Word<Int>], count: Size, index: Size) {
  require has_petals(arcs, given, count), index < arcs.size

  spec after = arcs.with_item_at(index, arcs[index].flipped())
  claim has_petals(after, given, count)

  reduction.inverted_twice(arcs[index].piece.moves)
  prove every placement: Placement {
    if placement.fits(after) { placement.fits(arcs) }
  } by {
    if after[index].is_live() { follows_back(placement, after[index]) }
  }
}

proof fn petals_survive_slide(
  arcs: [Arc],
  given: [Word<Int>],
  count: Size,
  index: Size,
  along: Size,
  slid: Arc,
) {
  require has_petals(arcs, given, count), index < arcs.size, along < arcs.size, index != along
  require arcs[index].is_live(), arcs[along].is_live(), slid.is_live()
  require arcs[index].is_joined(slid, arcs[along].flipped())

  spec after = arcs.with_item_at(index, slid)
  claim has_petals(after, given, count)

  reduction.reduced_stays(arcs[index].moves())
  prove every placement: Placement {
    if placement.fits(after) { placement.fits(arcs) }
  } by {
    follows_back(placement, arcs[along])
    leads_across(
      placement,
      slid.from,
      slid.moves(),
      slid.piece.moves,
      arcs[along].flipped(),
      arcs[index].piece.moves,
    )
  }
}

proof fn petals_survive_retiring(
  arcs: [Arc],
  given: [Word<Int>],
  count: Size,
  index: Size,
  retired: Arc,
) {
  require has_petals(arcs, given, count), index < arcs.size, arcs[index].role is :bridge
  require if arcs[index].from == arcs[index].to {
    retired.role is :relation
  } else {
    is_loose(arcs, index)
  }

  spec after = arcs.with_item_at(index, retired)
  claim has_petals(after, given, count)

  bridge = arcs[index]
  prove every placement: Placement {
    if placement.fits(after) { reads_petals(placement.reading, given, count) }
  } by {
    if bridge.from != bridge.to { loose_end_fits(arcs, index, retired, placement) }
  }
}

// Moves a bridge's start to wherever its far end is.
spec fn Placement.across(self, bridge: Arc) -> Placement {
  end = @of(bridge.to)
  start = Place { vertex: end.vertex, offset: end.offset + inverted(bridge.piece.moves) }
  Placement { reading: @reading, moved: @moved.with_entry(bridge.from, start) }
}

proof fn loose_end_fits(arcs: [Arc], index: Size, retired: Arc, placement: Placement) {
  require is_loose(arcs, index), arcs[index].role is :bridge, arcs[index].from != arcs[index].to
  require placement.fits(arcs.with_item_at(index, retired))

  spec moved = placement.across(arcs[index])
  claim moved.fits(arcs)

  prove moved.follows(arcs[index]) by {
    offset = placement.of(arcs[index].to).offset
    reduction.detour_cancels(offset, arcs[index].piece.moves, inverted(offset))
    reduction.inverted_cancels(offset)
  }

  prove every at, arc in arcs {
    if at != index and arc.is_live() { moved.follows(arc) }
  } by {
    prove placement.follows(arcs.with_item_at(index, retired)[at])
  }
}

// A folded diagram fits its own atlas, with no vertex moved.
pub proof fn own_atlas_fits(folded: Diagram, reading: Reading) {
  require reading.atlas.is_reversible()
  require every arc in folded.arcs { arc.role is not :bridge and reading.atlas.has(arc) }
  require if reading.is_exact {
    every arc in folded.arcs { arc.role is not :relation }
  }

  claim reads_petals(reading, folded.given, folded.added)

  placement = Placement { reading, moved: SpecMap<Size, Place>() }
  prove every arc in folded.arcs {
    if arc.is_live() { placement.follows(arc) }
  } by {
    if arc.role is :step(move) {
      atlas.leads_by_step(reading, arc.from, move, atlas.Step { piece: arc.piece, to: arc.to })
    }
  }
}
