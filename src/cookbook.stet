// Finds recipes and relations for words whose symbols have been numbered.

import ./atlas { Atlas }
import ./diagram { Diagram }
import ./pieces { Piece, PieceTable }
import ./shortcuts { Shortcuts }
import ./sliding
import ./word { Word }

// Working of up to this many moves is always finished, however low the limit is.
const free_working = 1_000_000

// Longer working often cancels to a short recipe, so it's tried too. It may write ten moves for
// each that the limit allows, within these bounds. The upper one keeps a huge limit from filling
// memory with a recipe that's longer still.
const least_budget = 10 * free_working
const most_budget = 50 * free_working

pub data RecipeTooLong { max_size: Size }

RecipeTooLong is Shown {
  fn text(self) -> LogLine {
    "the recipe or its working would have more moves than max_size, which is {@max_size}"
  }
}

pub type Cookbook {
  shortcuts: Shortcuts,
  atlas: Atlas,
  table: PieceTable,
  // A relation for each word that's empty or a repeat.
  repeats: List<Word<Int>>,
  // A relation for each loop that folding closed up.
  loops: List<Piece>,
  pub readonly rank: Int,
}

pub fn Cookbook.of(given: [Word<Int>]) -> Cookbook {
  shortcuts = Shortcuts.of(given)

  // A repeat is emptied, so that it gets no petal and no recipe names it.
  var petals = List<Word<Int>>(), repeats = List<Word<Int>>()
  for position, word in given {
    if shortcuts.relation_at(position, word) is some(relation) {
      repeats.push(relation)
      petals.push(Word.empty())
    } else {
      petals.push(word)
    }
  }

  folded = sliding.fold(Diagram.of(petals))
  loops = folded.arcs.filter(arc => arc.role is :relation).map(arc => arc.piece)
  rank = given.size - repeats.size - loops.size
  Cookbook { shortcuts, atlas: Atlas.of(folded.arcs), table: folded.table, repeats, loops, rank }
}

pub fn Cookbook.recipe_for(self, target: Word<Int>, max_size: Size) -> Word<Int>?
    fails RecipeTooLong {
  recipe =
    @shortcuts.recipe_for(target) else @work_out(try @atlas.round_trip(target.moves), max_size)
  within_limit(recipe, max_size)
}

pub fn Cookbook.relation(self, max_size: Size) -> Word<Int>? fails RecipeTooLong {
  if @repeats.min_by(relation => relation.size()) is some(shortest) {
    return within_limit(shortest, max_size)
  }

  easiest = try @loops.min_by(piece => @table.working(piece))
  within_limit(@work_out([easiest], max_size), max_size)
}

fn within_limit(take recipe: Word<Int>, max_size: Size) -> Word<Int> fails RecipeTooLong {
  if recipe.size() > max_size { fail RecipeTooLong { max_size } }
  recipe
}

fn Cookbook.work_out(self, parts: [Piece], max_size: Size) -> Word<Int> fails RecipeTooLong {
  var working = 0
  for piece in parts { working = working.saturating_add(@table.working(piece)) }

  @table.write_out(parts, budget_for(working, max_size)) else fail RecipeTooLong { max_size }
}

// How many moves may be written, to cancel pieces that have this much working in all.
fn budget_for(working: Int, max_size: Size) -> Int {
  if working <= max(max_size, free_working) { return Int.max_value() }
  (10 * Int(max_size)).clamp(least_budget, most_budget)
}
