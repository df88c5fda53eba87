// Why a relation is never empty. Give each position a weight and each vertex a height, and call an
// arc's gain the weight of its piece plus the height that it climbs. A flower's gains can be set to
// anything, and flips and slides keep that true. A loop with an empty piece could only gain 0.

part of diagram

spec data Scale { weights: List<Int>, heights: List<Int> }
spec data Gains { wanted: List<Int> }

spec fn Scale.weigh_move(self, move: Move<Int>) -> Int {
  weight = @weights.get(move.symbol()) else 0
  if move is :forward(_) { weight } else { -weight }
}

spec fn Scale.weigh(self, recipe: [Move<Int>]) -> Int {
  last = recipe.last() else return 0
  @weigh(recipe[..recipe.size - 1]) + @weigh_move(last)
}

spec fn Scale.gain(self, arc: Arc) -> Int {
  opaque

  @weigh(arc.piece.moves) + (@heights.get(arc.to) else 0) - (@heights.get(arc.from) else 0)
}

spec fn Scale.gives(self, arcs: [Arc], vertices: Int, positions: Int, gains: Gains) -> Bool {
  @heights.size == vertices
    and @weights.size == positions
    and gains.wanted.size == arcs.size
    and every index, arc in arcs { @gain(arc) == gains.wanted[index] }
}

spec fn can_gain(arcs: [Arc], vertices: Int, positions: Int, gains: Gains) -> Bool {
  opaque

  any scale: Scale { scale.gives(arcs, vertices, positions, gains) }
}

spec fn are_independent(arcs: [Arc], vertices: Int, positions: Int) -> Bool {
  opaque

  every gains: Gains {
    if gains.wanted.size == arcs.size { can_gain(arcs, vertices, positions, gains) }
  }
}

proof fn scale_will_do(scale: Scale, arcs: [Arc], vertices: Int, positions: Int, gains: Gains) {
  require scale.gives(arcs, vertices, positions, gains)
  claim can_gain(arcs, vertices, positions, gains)
}

proof fn weights_add(scale: Scale, a: [Move<Int>], b: [Move<Int>]) {
  claim scale.weigh(a + b) == scale.weigh(a) + scale.weigh(b)

  if b.size > 0 { weights_add(scale, a, b[..b.size - 1]) }
}

proof fn cancelling_keeps_weight(scale: Scale, recipe: [Move<Int>]) {
  claim scale.weigh(reduced(recipe)) == scale.weigh(recipe)

  if recipe.size > 0 { cancelling_keeps_weight(scale, recipe[..recipe.size - 1]) }
}

proof fn gains_add(scale: Scale, first: Arc, second: Arc, both: Arc) {
  require both.is_joined(first, second)
  claim scale.gain(both) == scale.gain(first) + scale.gain(second)

  weights_add(scale, first.piece.moves, second.piece.moves)
  cancelling_keeps_weight(scale, first.piece.moves + second.piece.moves)
}

proof fn flipping_negates_gain(scale: Scale, arc: Arc) {
  claim scale.gain(arc.flipped()) == -scale.gain(arc)

  reduction.inverted_cancels(arc.piece.moves)
  weights_add(scale, arc.piece.moves, inverted(arc.piece.moves))
  cancelling_keeps_weight(scale, arc.piece.moves + inverted(arc.piece.moves))
}

proof fn center_is_independent() {
  claim are_independent([], 1, 0)

  prove every gains: Gains {
    if gains.wanted.size == 0 { can_gain([], 1, 0, gains) }
  } by {
    scale_will_do(Scale { weights: [], heights: [0] }, [], 1, 0, gains)
  }
}

// It's an arc of a flower that has this many vertices and positions.
spec fn Arc.is_within(self, vertices: Int, positions: Int) -> Bool {
  @from < vertices
    and @to < vertices
    and (@piece.moves.size == 0 or (@piece.moves.size == 1 and @piece.moves[0].named() < positions))
}

proof fn new_numbers_keep_gains(scale: Scale, longer: Scale, arcs: [Arc]) {
  require scale.weights.is_prefix_of(longer.weights), scale.heights.is_prefix_of(longer.heights)
  require every arc in arcs { arc.is_within(scale.heights.size, scale.weights.size) }
  claim every arc in arcs { longer.gain(arc) == scale.gain(arc) }
}

proof fn skipping_keeps_independence(arcs: [Arc], vertices: Int, positions: Int) {
  require are_independent(arcs, vertices, positions)
  require every arc in arcs { arc.is_within(vertices, positions) }
  claim are_independent(arcs, vertices, positions + 1)

  prove every gains: Gains {
    every scale: Scale {
      if scale.gives(arcs, vertices, positions, gains) {
        can_gain(arcs, vertices, positions + 1, gains)
      }
    }
  } by {
    longer = Scale { ..scale, weights: scale.weights + [0] }
    new_numbers_keep_gains(scale, longer, arcs)
    scale_will_do(longer, arcs, vertices, positions + 1, gains)
  }
}

// A new arc comes with a vertex or a position, which can be used to set its gain.
proof fn growing_keeps_independence(arcs: [Arc], vertices: Size, positions: Size, added: Arc) {
  require are_independent(arcs, vertices, positions), added.from < vertices
  require every arc in arcs { arc.is_within(vertices, positions) }

  spec closes = added.to == center

  require if closes {
    added.piece.moves == [Move<Int>.forward(positions)]
  } else {
    added.to == vertices and added.piece.moves.size == 0
  }

  spec new_vertices = if closes { vertices } else { vertices + 1 }
  spec new_positions = if closes { positions + 1 } else { positions }
  claim are_independent(arcs + [added], new_vertices, new_positions)

  prove every gains: Gains {
    if gains.wanted.size == arcs.size + 1 {
      can_gain(arcs + [added], new_vertices, new_positions, gains)
    }
  } by {
    earlier = Gains { wanted: gains.wanted[..arcs.size] }
    prove can_gain(arcs, vertices, positions, earlier)
    prove every scale: Scale {
      if scale.gives(arcs, vertices, positions, earlier) {
        can_gain(arcs + [added], new_vertices, new_positions, gains)
      }
    } by {
      top = scale.heights[added.from] + gains.wanted[arcs.size]
      longer = if closes {
        Scale { ..scale, weights: scale.weights + [top - scale.heights[center]] }
      } else {
        Scale { ..scale, heights: scale.heights + [top] }
      }

      new_numbers_keep_gains(scale, longer, arcs)
      prove longer.gain(added) == gains.wanted[arcs.size]
      scale_will_do(longer, arcs + [added], new_vertices, new_positions, gains)
    }
  }
}

proof fn flipping_keeps_independence(arcs: [Arc], vertices: Int, positions: Int, index: Size) {
  require are_independent(arcs, vertices, positions), index < arcs.size

  spec after = arcs.with_item_at(index, arcs[index].flipped())
  claim are_independent(after, vertices, positions)

  prove every gains: Gains {
    if gains.wanted.size == arcs.size { can_gain(after, vertices, positions, gains) }
  } by {
    earlier = Gains { wanted: gains.wanted.with_item_at(index, -gains.wanted[index]) }
    prove every scale: Scale {
      if scale.gives(arcs, vertices, positions, earlier) {
        can_gain(after, vertices, positions, gains)
      }
    } by {
      flipping_negates_gain(scale, arcs[index])
    }
  }
}

proof fn sliding_keeps_independence(
  arcs: [Arc],
  vertices: Int,
  positions: Int,
  index: Size,
  along: Size,
  slid: Arc,
) {
  require are_independent(arcs, vertices, positions), index < arcs.size, along < arcs.size
  require index != along, slid.is_joined(arcs[index], arcs[along])

  spec after = arcs.with_item_at(index, slid)
  claim are_independent(after, vertices, positions)

  prove every gains: Gains {
    if gains.wanted.size == arcs.size { can_gain(after, vertices, positions, gains) }
  } by {
    earlier = Gains {
      wanted: gains.wanted.with_item_at(index, gains.wanted[index] - gains.wanted[along]),
    }

    prove every scale: Scale {
      if scale.gives(arcs, vertices, positions, earlier) {
        can_gain(after, vertices, positions, gains)
      }
    } by {
      gains_add(scale, arcs[index], arcs[along], slid)
    }
  }
}

pub proof fn loop_is_not_empty(whole: Diagram, index: Size) {
  require index < whole.arcs.size, whole.arcs[index].from == whole.arcs[index].to
  claim reduced(whole.arcs[index].piece.moves).size > 0

  arc = whole.arcs[index]
  gains = Gains { wanted: whole.arcs.map(_ => 1) }
  prove every scale: Scale {
    if scale.gives(whole.arcs, whole.vertex_count, whole.added, gains) {
      reduced(arc.piece.moves).size > 0
    }
  } by {
    cancelling_keeps_weight(scale, arc.piece.moves)
  }
}
