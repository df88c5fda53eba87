// Trips through an atlas can be joined, run backward and cut short.

part of atlas

proof fn lost_for_good(atlas: Atlas, moves: [Move<Int>], count: Int) {
  require 0 <= count <= moves.size
  decreases moves.size - count
  claim if atlas.trip(center, moves[..count]) is none { atlas.trip(center, moves) is none }

  if count < moves.size { lost_for_good(atlas, moves, count + 1) }
}

proof fn trip_join(
  atlas: Atlas,
  from: Size,
  a: [Move<Int>],
  b: [Move<Int>],
  first: Trip,
  second: Trip,
) {
  require atlas.trip(from, a) == first, atlas.trip(first.to, b) == second
  decreases b.size
  claim atlas.trip(from, a + b) == Trip { recipe: first.recipe + second.recipe, to: second.to }

  if b.size > 0 and atlas.trip(first.to, b[..b.size - 1]) is some(shorter) {
    trip_join(atlas, from, a, b[..b.size - 1], first, shorter)
  }
}

proof fn trip_back(atlas: Atlas, from: Size, moves: [Move<Int>], out: Trip) {
  require atlas.is_reversible(), atlas.trip(from, moves) == out
  decreases moves.size
  claim atlas.trip(out.to, inverted(moves)) == Trip { recipe: inverted(out.recipe), to: from }

  last = moves.last() else return
  start = moves[..moves.size - 1]
  if atlas.trip(from, start) is some(shorter)
      and atlas.steps.get((shorter.to, last)) is some(step) {
    trip_back(atlas, from, start, shorter)
    reduction.inverted_join(shorter.recipe, step.piece.moves)
    undone = Trip { recipe: inverted(step.piece.moves), to: shorter.to }
    rest = Trip { recipe: inverted(shorter.recipe), to: from }
    trip_join(atlas, out.to, [last.inverse()], inverted(start), undone, rest)
  }
}

proof fn trip_reduced(atlas: Atlas, from: Size, moves: [Move<Int>], long: Trip) {
  require atlas.is_reversible(), atlas.trip(from, moves) == long
  decreases moves.size
  claim atlas.trip(from, reduced(moves)) is some(short)
    and short.to == long.to
    and reduced(short.recipe) == reduced(long.recipe)

  last = moves.last() else return
  start = moves[..moves.size - 1]
  kept = reduced(start)
  shorter = atlas.trip(from, start) else return
  step = atlas.steps.get((shorter.to, last)) else return
  trip_reduced(atlas, from, start, shorter)
  direct = atlas.trip(from, kept) else return
  reduction.reduced_join(shorter.recipe, step.piece.moves)
  reduction.reduced_join(direct.recipe, step.piece.moves)
  if kept.last() is some(top) and last == top.inverse() {
    before = atlas.trip(from, kept[..kept.size - 1]) else return
    undone = atlas.steps.get((before.to, top)) else return
    reduction.detour_cancels(before.recipe, undone.piece.moves, [])
  }
}

pub proof fn leads_by_step(reading: Reading, from: Size, move: Move<Int>, step: Step) {
  require reading.atlas.steps.get((from, move)) is some(found) and identical(found, step)
  claim reading.leads(from, [move], step.piece.moves, step.to)
}

pub proof fn leads_on(
  reading: Reading,
  from: Size,
  a: [Move<Int>],
  a_recipe: [Move<Int>],
  middle: Size,
  b: [Move<Int>],
  b_recipe: [Move<Int>],
  to: Size,
) {
  require reading.leads(from, a, a_recipe, middle), reading.leads(middle, b, b_recipe, to)
  claim reading.leads(from, a + b, a_recipe + b_recipe, to)

  first = reading.atlas.trip(from, a) else return
  second = reading.atlas.trip(middle, b) else return
  trip_join(reading.atlas, from, a, b, first, second)
  reduction.reduced_join(first.recipe, second.recipe)
  reduction.reduced_join(a_recipe, b_recipe)
}

pub proof fn leads_back(
  reading: Reading,
  from: Size,
  moves: [Move<Int>],
  recipe: [Move<Int>],
  to: Size,
) {
  require reading.atlas.is_reversible(), reading.leads(from, moves, recipe, to)
  claim reading.leads(to, inverted(moves), inverted(recipe), from)

  out = reading.atlas.trip(from, moves) else return
  trip_back(reading.atlas, from, moves, out)
  reduction.inverse_of_reduced(out.recipe)
}

pub proof fn leads_directly(
  reading: Reading,
  from: Size,
  moves: [Move<Int>],
  recipe: [Move<Int>],
  same: [Move<Int>],
  to: Size,
) {
  require reading.atlas.is_reversible(), reading.leads(from, moves, recipe, to)
  require reduced(same) == reduced(recipe)
  claim reading.leads(from, moves, same, to) and reading.leads(from, reduced(moves), same, to)

  long = reading.atlas.trip(from, moves) else return
  trip_reduced(reading.atlas, from, moves, long)
}

pub proof fn whole_atlas_is_reversible(atlas: Atlas, arcs: [Arc]) {
  require atlas.is_drawn_from(arcs), every arc in arcs { atlas.has(arc) }
  claim atlas.is_reversible()
}
