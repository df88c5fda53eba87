// Why a word's root has the same stem, and the shortest period of its core.

part of word

spec fn is_least_period<S: Key + Copy + Owned>(core: [Move<S>], period: Int) -> Bool {
  1 <= period <= core.size
    and rotated(core, period) == core
    and every shift in 1..period { rotated(core, shift) != core }
}

// A shift that changes nothing is made of whole periods.
proof fn periods_tile<S: Key + Copy + Owned>(core: [Move<S>], period: Int, shift: Int) {
  require is_least_period(core, period), 0 <= shift <= core.size, rotated(core, shift) == core
  decreases shift
  claim shift % period == 0 and core[..shift] == repeated(core[..period], shift / period)

  if shift > 0 {
    rest = shift - period
    periods_tile(core, period, rest)
  }
}

proof fn first_period_is_root<S: Key + Copy + Owned>(
  stem: [Move<S>],
  core: [Move<S>],
  period: Int,
) {
  require is_least_period(core, period), reduction.is_core(core)
  require is_reduced(stem + core + inverted(stem))

  spec base = stem + core[..period] + inverted(stem)
  claim is_reduced(base)
  claim reduced(repeated(base, core.size / period)) == stem + core + inverted(stem)

  unit = core[..period]
  periods_tile(core, period, core.size)
  reduction.repeated_lasso(stem, unit, core.size / period)
}

spec fn stem_of<S: Key + Copy + Owned>(moves: [Move<S>]) -> [Move<S>] {
  if moves.size >= 2 and moves[0] == moves[moves.size - 1].inverse() {
    [moves[0]] + stem_of(moves[1..moves.size - 1])
  } else {
    []
  }
}

proof fn word_is_lasso<S: Key + Copy + Owned>(moves: [Move<S>]) {
  require is_reduced(moves), moves.size > 0
  claim moves == stem_of(moves) + core_of(moves) + inverted(stem_of(moves))
  claim core_of(moves).size > 0 and reduction.is_core(core_of(moves))

  if moves.size >= 2 and moves[0] == moves[moves.size - 1].inverse() {
    inside = moves[1..moves.size - 1]
    word_is_lasso(inside)
  }
}

proof fn repeats_add<S: Key + Copy + Owned>(moves: [Move<S>], a: Int, b: Int) {
  require a >= 0, b >= 0
  claim repeated(moves, a + b) == repeated(moves, a) + repeated(moves, b)

  if b > 0 { repeats_add(moves, a, b - 1) }
}

// The core of any base is a shift that changes nothing, so it's made of whole periods.
proof fn exponents_divide<S: Key + Copy + Owned>(
  moves: [Move<S>],
  period: Int,
  base: [Move<S>],
  count: Int,
) {
  require is_least_period(core_of(moves), period), is_reduced(base)
  require count >= 1, reduced(repeated(base, count)) == moves
  claim (core_of(moves).size / period) % count == 0

  (core, unit) = (core_of(moves), core_of(base))
  word_is_lasso(base)
  reduction.repeated_lasso(stem_of(base), unit, count)
  repeats_add(unit, 1, count - 1)
  prove repeated(unit, 1) == unit
  reduction.core_of_lasso(stem_of(base), repeated(unit, count))
  periods_tile(core, period, unit.size)
  multiples_divide(unit.size, period, count)
}

proof fn multiples_divide(size: Int, period: Int, count: Int) {
  require size >= 0, period >= 1, count >= 1, size % period == 0
  claim (size * count / period) % count == 0

  prove size * count == (size / period) * count * period
}

proof fn power_of_power<S: Key + Copy + Owned>(moves: [Move<S>], inner: Int, outer: Int) {
  require inner >= 0, outer >= 0
  claim reduced(repeated(reduced(repeated(moves, inner)), outer))
    == reduced(repeated(moves, inner * outer))

  if outer > 0 {
    once = repeated(moves, inner)
    power_of_power(moves, inner, outer - 1)
    repeats_add(moves, inner * (outer - 1), inner)
    reduction.reduced_join(repeated(moves, inner * (outer - 1)), once)
    reduction.reduced_join(repeated(reduced(once), outer - 1), reduced(once))
  }
}

// A power keeps its base's stem, and has its core at least once.
proof fn root_is_no_longer<S: Key + Copy + Owned>(base: [Move<S>], degree: Int) {
  require is_reduced(base), degree >= 1
  claim base.size <= reduced(repeated(base, degree)).size

  if base.size > 0 {
    word_is_lasso(base)
    reduction.repeated_lasso(stem_of(base), core_of(base), degree)
  }
}
