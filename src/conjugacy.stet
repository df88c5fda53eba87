// Words that are the same loop, started elsewhere.

part of word

// Returns path · self · path⁻¹. That's this loop from a new start, where the path leads from the
// new start to the old one.
pub fn Word.conjugated_by(self, path: Word<S>) -> Word<S> {
  claim never panics
  claim terminates
  claim result.moves == conjugated(@moves, path.moves)

  proof reduction.reduced_join(path.moves + @moves, inverted(path.moves))
  path.times(self).times(path.inverse())
}

// Returns this loop from the move at `start`, by carrying the moves before that one to the end. The
// start wraps round, so -1 is the last move. If the word's two ends undo each other, they cancel
// when they meet, and the result is shorter.
pub fn Word.started_at(self, start: Int) -> Word<S> {
  claim never panics
  claim terminates
  claim if @is_empty() {
    result.is_empty()
  } else {
    result.moves == reduced(rotated(@moves, start.floor_mod(@moves.size)))
  }

  if @is_empty() { return self }
  shift = start.floor_mod(@size())
  carried = Word { moves: @moves[..shift] }
  rest = Word { moves: @moves[shift..] }
  rest.times(carried)
}

// Says whether the other word is the same loop started elsewhere, in linear time.
pub fn Word.is_conjugate_to(self, other: Word<S>) -> Bool {
  claim never panics
  claim terminates
  claim result == any path: Word<S> { conjugated(@moves, path.moves) == other.moves }

  @conjugator_to(other) is not none
}

// Returns a path for which `conjugated_by(path)` is the other word. It may not be the shortest.
pub fn Word.conjugator_to(self, other: Word<S>) -> Word<S>? {
  claim never panics
  claim terminates
  claim if result is some(path) { conjugated(@moves, path.moves) == other.moves }
  claim if result is none {
    every path: Word<S> { conjugated(@moves, path.moves) != other.moves }
  }

  // From a word to itself, the path is empty.
  claim if other == self { result is some(path) and path.is_empty() }

  (stem, core) = @lasso()
  (other_stem, other_core) = other.lasso()

  // A shift of 0 takes a core to itself, so a word always has a path to itself.
  prove rotated(core, 0) == core
  shift = rotation.find_shift(core, other_core) else {
    proof no_path_between(@moves, other.moves)
    return none
  }

  // Each word has a way from its start to the place where the other's core begins.
  way = Word { moves: @moves[..stem.size + shift] }
  other_way = Word { moves: other_stem }
  proof rotated_cores_are_conjugate(@moves, stem, core, shift, other.moves, other_stem)

  // From a word to itself, both ways are its stem.
  prove if other == self { shift == 0 and way.moves == other_stem }
  other_way.times(way.inverse())
}
