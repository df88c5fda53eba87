// The limit on a recipe or a relation, and how much work it allows. A recipe's working is all the
// moves of the pieces that it's put together from, before any are cancelled.

import ./pieces { Piece, PieceTable }
import ./reduction { reduced }
import ./word { Word }

pub const default_max_size = 1_000_000

// Working of up to this many moves is always finished, however low the limit is.
const free_working = 1_000_000

// Longer working often cancels to a short recipe, so it's tried too. It may write ten moves for
// each that the limit allows, within these bounds. The upper one keeps a huge limit from filling
// memory with a recipe that's longer still.
const least_budget = 10 * free_working
const most_budget = 50 * free_working

pub data RecipeTooLong { max_size: Size }

RecipeTooLong is Shown {
  fn text(self) -> LogLine {
    "the recipe or its working would have more moves than max_size, which is {@max_size}"
  }
}

pub fn within_limit(take recipe: Word<Int>, max_size: Size) -> Word<Int> fails RecipeTooLong {
  if recipe.size() > max_size { fail RecipeTooLong { max_size } }
  recipe
}

// Multiplies the pieces out. It fails if that's over budget, or if the product is over the limit.
internal fn work_out(table: PieceTable, parts: [Piece], max_size: Size) -> Word<Int>
    fails RecipeTooLong {
  proved require every piece in parts { table.holds(piece) }
  claim never panics
  claim terminates
  claim if succeeds {
    result.moves == reduced(pieces.product(parts)) and result.moves.size <= max_size
  }

  var working = 0
  for piece in parts { working = working.saturating_add(table.working(piece)) }

  recipe = table.write_out(parts, budget_for(working, max_size))
    else fail RecipeTooLong { max_size }
  within_limit(recipe, max_size)
}

// How many moves may be written, to cancel pieces that have this much working in all.
fn budget_for(working: Int, max_size: Size) -> Int {
  if working <= max(max_size, free_working) { return Int.max_value() }
  (10 * Int(max_size)).clamp(least_budget, most_budget)
}
