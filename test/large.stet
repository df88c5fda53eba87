// Runs each call on words of about a million moves, in shapes that would take a quadratic method
// hours. It prints how long each group of calls took, and fails if that's too long.

import freegroup { Subgroup, Word }
import random
import ./support/timing { size, time_case }
import ./support/words { random_word, symbol }

fn cancels_and_substitutes() -> Bool {
  var rng = random.new(1)
  word = random_word(edit rng, size)
  moved = word.substitute(number => symbol(number).conjugated_by(symbol(9)))
  word.times(word.inverse()).is_empty() and moved == word.conjugated_by(symbol(9))
}

fn tells_near_repeats_apart() -> Bool {
  run = symbol(0).power(size / 2)
  almost = run.times(run).times(symbol(1))
  almost.root()?.exponent == 1
    and run.conjugated_by(symbol(1).power(size / 4)).root()?.exponent == size / 2
    and almost.is_conjugate_to(run.times(symbol(1)).times(run))
    and not almost.is_conjugate_to(run.times(symbol(2)).times(run))
}

fn starts_at_the_last_move() -> Bool {
  run = symbol(0).power(999_999)
  run.times(symbol(1)).started_at(999_999) == symbol(1).times(run)
}

// The start is near the lowest Int, and wraps round to the one move that doesn't cancel.
fn starts_past_a_long_stem() -> Bool {
  word = symbol(1).conjugated_by(symbol(0).power(size / 2))
  word.started_at(Int.min_value() / word.size() * word.size() + size / 2) == symbol(1)
}

// One root is long because it doesn't repeat, and the other because it repeats so often.
fn finds_long_roots() -> Bool {
  var rng = random.new(3)
  roots = [random_word(edit rng, size / 2), symbol(0).power(-size / 2).conjugated_by(symbol(1))]
  roots.all(root => root.times(root).nth_root(2) == root)
}

fn folds_to_one_vertex() -> Bool {
  Subgroup.of([symbol(0).power(size / 2), symbol(0).power(size / 2 + 1)]).has(symbol(0))
}

fn folds_hardly_at_all() -> Bool {
  var rng = random.new(2)
  first = random_word(edit rng, size / 2)
  second = random_word(edit rng, size / 2)
  built = Subgroup.of([first, second])
  built.has(second.times(first.inverse())) and not built.has(first.times(symbol(0)))
}

// One vertex takes in all the others, one at a time, and ends with an edge for every symbol.
fn folds_many_symbols() -> Bool {
  built = Subgroup.of(List.filled_by(size / 2, at => symbol(at).times(symbol(at + 1).inverse())))
  built.has(symbol(0).times(symbol(size / 2).inverse())) and not built.has(symbol(0))
}

// Each merge leads to the next, all the way along two stems.
fn folds_long_stems() -> Bool {
  stem = symbol(0).power(size / 4)
  built = Subgroup.of([symbol(1).conjugated_by(stem), symbol(2).conjugated_by(stem)])
  built.has(symbol(1).times(symbol(2)).conjugated_by(stem)) and not built.has(symbol(1))
}

// If `times` copied a word that its caller has finished with, this would be quadratic.
fn multiplies_one_at_a_time() -> Bool {
  var word = Word<Int>.empty()
  for number in 0..size { word = word.times(symbol(number)) }

  word.size() == size
}

fn main() {
  time_case("cancelling and substituting", cancels_and_substitutes)
  time_case("multiplying one at a time", multiplies_one_at_a_time)
  time_case("roots and conjugacy", tells_near_repeats_apart)
  time_case("starting at the last move", starts_at_the_last_move)
  time_case("starting past a long stem", starts_past_a_long_stem)
  time_case("long roots", finds_long_roots)
  time_case("folding to one vertex", folds_to_one_vertex)
  time_case("folding hardly at all", folds_hardly_at_all)
  time_case("folding many symbols", folds_many_symbols)
  time_case("folding long stems", folds_long_stems)
}
