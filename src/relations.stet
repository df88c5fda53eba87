// The rank of a cookbook's words, and their relations.

part of cookbook

// Each repeat, and each loop that folding closed up, means that one word fewer would do.
pub fn Cookbook.rank(self) -> Int {
  claim result == @given.size - @repeats.size - @graph.loops.size
  claim result <= @given.size and (result == @given.size) == not has_relation(@given)

  @word_count - @repeats.size - @graph.loops.size
}

// Returns the shortest relation among the repeats, or else works out the easiest loop's.
pub fn Cookbook.relation(self, max_size: Size) -> Word<Int>? fails RecipeTooLong {
  claim never panics
  claim terminates
  claim if succeeds and result is some(found) {
    is_relation(@given, found.moves) and found.moves.size <= max_size
  }

  claim (succeeds and result is none) == not has_relation(@given)

  if @repeats.min_by(relation => relation.size()) is some(shortest) {
    return within_limit(shortest, max_size)
  }

  easiest = try @graph.loops.min_by(piece => @graph.table.working(piece))
  work_out(@graph.table, [easiest], max_size)
}
