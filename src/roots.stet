// Words that are a power of a shorter one.

part of word

pub data Root<S: Key + Copy + Owned> { base: Word<S>, exponent: Size }

// Writes the word as a power with the highest exponent that it can have, in linear time. That's 1
// if nothing repeats. The empty word has no highest exponent, so it gives none.
pub fn Word.root(self) -> Root<S>? {
  claim never panics
  claim terminates
  claim (result is none) == @is_empty()
  claim if result is some(root) {
    root.exponent >= 1 and is_power(@moves, root.base, root.exponent)
  }

  // Any other exponent that it can have divides this one.
  claim if result is some(root) {
    every base: Word<S> {
      every count: Int {
        if count >= 1 and is_power(@moves, base, count) { root.exponent % count == 0 }
      }
    }
  }

  if @is_empty() { return none }
  (stem, core) = @lasso()
  period = rotation.find_shift(core, core, least: 1) else panic("a full turn changes nothing")
  exponent = Size(core.size / period)

  proof first_period_is_root(stem, core, period)
  prove every base: Word<S> {
    every count: Int {
      if count >= 1 and is_power(@moves, base, count) { exponent % count == 0 }
    }
  } by {
    exponents_divide(@moves, period, base.moves, count)
  }

  way_back = @moves[stem.size + core.size..]
  Root { base: Word { moves: stem + core[..period] + way_back }, exponent }
}

// Returns a word whose `power(degree)` is this one, if there is one. The degree has to be positive.
pub fn Word.nth_root(self, degree: Int) -> Word<S>? {
  require degree >= 1
  claim never panics
  claim terminates
  claim if result is some(base) { is_power(@moves, base, degree) }
  claim if result is none {
    every base: Word<S> { not is_power(@moves, base, degree) }
  }

  root = @root() else return Word.empty()
  if root.exponent % degree != 0 { return none }
  count = root.exponent / degree
  proof power_of_power(root.base.moves, count, degree)
  proof root_is_no_longer(reduced(repeated(root.base.moves, count)), degree)
  root.base.power(count) catch _ { panic("a root is no longer than its word") }
}

pub spec fn is_power<S: Key + Copy + Owned>(
  moves: [Move<S>],
  base: Word<S>,
  exponent: Int,
) -> Bool {
  reduced(repeated(base.moves, exponent)) == moves
}
