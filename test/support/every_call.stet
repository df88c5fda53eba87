// Makes every public call with any type of symbol. Add each new call here.
//
// release.sh copies this file into other programs, and relies on two things:
// - The package's import begins with `import freegroup `, which it changes to the importer's form.
// - Each claim about panics is just `claim never panics`, to which recursive symbols add an
//   exception.

import freegroup { Move, RecipeTooLong, Recipes, Root, Subgroup, TooLong, Word }

pub type Turn = wait | twist(Int)
pub data Post { name: Text, height: Int }

pub data Wrong { kind: Text, what: Text }

// A program with no claims is released without any of the package's proofs. These next functions
// rely on the package's claims, so that a release has to prove those again for each kind of symbol.
fn there_and_back<S: Key + Copy + Owned>(word: Word<S>) -> Word<S> {
  claim never panics
  claim result.is_empty()

  word.times(word.inverse())
}

fn cube_root<S: Key + Copy + Owned>(word: Word<S>) -> Word<S>? {
  claim never panics
  claim terminates

  word.nth_root(3)
}

fn is_same_loop<S: Key + Copy + Owned>(word: Word<S>, other: Word<S>) -> Bool {
  claim never panics
  claim terminates

  word.is_conjugate_to(other)
}

fn from_move<S: Key + Copy + Owned>(word: Word<S>, start: Int) -> Word<S> {
  claim never panics
  claim terminates
  claim if word.is_empty() { result.is_empty() }

  word.started_at(start)
}

fn can_build<S: Key + Copy + Owned>(given: [Word<S>], target: Word<S>) -> Bool {
  claim never panics
  claim terminates
  claim if result and given.is_empty() { target.is_empty() }

  Subgroup.of(given).has(target)
}

fn short_recipe<S: Key + Copy + Owned>(given: [Word<S>], target: Word<S>) -> Word<Int>? {
  claim never panics
  claim terminates
  claim if succeeds and result is some(recipe) { recipe.size() <= 2 }

  Recipes.of(given).recipe_for(target, max_size: 2)
}

fn relation_among<S: Key + Copy + Owned>(given: [Word<S>]) -> Word<Int>? {
  claim never panics
  claim terminates
  claim if succeeds and result is some(relation) { not relation.is_empty() }

  Recipes.of(given).relation()
}

fn makes_words<S: Key + Copy + Owned>(first: S, second: S) -> Bool {
  move = Move<S>.forward(second)
  var word = Word.of([Move<S>.forward(first), move, move.inverse()])
  word.push(move.inverse())
  word.append(Word.single(first))
  move.inverse().undoes(move)
    and move.symbol() == second
    and word.size() == 3
    and word.moves.last() == Move<S>.forward(first)
    and Set.of([word, word.inverse(), word]).size == 2
}

fn multiplies<S: Key + Copy + Owned>(a: Word<S>, b: Word<S>) -> Bool {
  word = a.times(b.inverse())
  there_and_back(word).is_empty()
    and word.times(Word.empty()) == word
    and word.substitute(symbol => Word.single(symbol).power(2)) == a.power(2).times(b.power(-2))
}

// The claim on `substitute` can't call a closure that edits something, but a user can pass one.
fn asks_in_order<S: Key + Copy + Owned>(first: S, second: S) -> Bool {
  var asked = List<S>()
  _ = Word<S>.of([:forward(first), :forward(first), :backward(second)]).substitute(symbol => {
    asked.push(symbol)
    Word<S>.empty()
  })

  asked == [first, first, second]
}

fn refuses_long_power<S: Key + Copy + Owned>(a: Word<S>) -> Bool {
  _ = a.power(3, max_size: 2) catch e { return e == TooLong { max_size: 2 } }
  false
}

fn finds_roots<S: Key + Copy + Owned>(a: Word<S>, b: Word<S>) -> Bool {
  base = a.conjugated_by(b)
  word = base.power(6)
  word.root() == Root { base, exponent: 6 }
    and cube_root(word) == base.power(2)
    and word.nth_root(4) is none
}

fn finds_conjugates<S: Key + Copy + Owned>(a: Word<S>, b: Word<S>) -> Bool {
  path = a.times(b).conjugator_to(b.times(a)) else return false
  a.times(b).conjugated_by(path) == b.times(a) and not is_same_loop(a, b)
}

fn starts_elsewhere<S: Key + Copy + Owned>(a: Word<S>, b: Word<S>) -> Bool {
  from_move(a.times(b), Int.max_value()) == b.times(a)
    and from_move(a.times(b), Int.min_value()) == a.times(b)
    and from_move(b.conjugated_by(a), -1) == b
}

fn folds<S: Key + Copy + Owned>(a: Word<S>, b: Word<S>) -> Bool {
  given = [a.times(a), a.times(b)]
  can_build(given, a.inverse().times(b)) and not can_build(given, b)
}

fn finds_recipes<S: Key + Copy + Owned>(a: Word<S>, b: Word<S>) -> Bool {
  given = [a.times(a), a.times(b)]
  target = a.inverse().times(b)
  recipe = short_recipe(given, target) else return false
  recipe.substitute(position => if position == 0 { given[0] } else { given[1] }) == target
    and short_recipe(given, b) is none
}

fn refuses_long_recipe<S: Key + Copy + Owned>(a: Word<S>) -> Bool {
  _ = short_recipe([a], a.times(a).times(a)) catch e { return e == RecipeTooLong { max_size: 2 } }
  false
}

fn finds_relations<S: Key + Copy + Owned>(a: Word<S>, b: Word<S>) -> Bool {
  given = [a, b, a.times(b)]
  Recipes.of(given).rank() == 2
    and relation_among(given)?.size() == 3
    and relation_among([a, b]) is none
}

// Prints the kind if every answer is right. If the two symbols are equal, it fails with "word",
// which slow/symbol_kinds.sh expects of a type that has only one value.
pub fn try_symbols<S: Key + Copy + Owned>(kind: Str, first: S, second: S) {
  (a, b) = (Word.single(first), Word.single(second))
  if not makes_words(first, second) { fail Wrong { kind, what: "word" } }
  if not multiplies(a, b) { fail Wrong { kind, what: "product" } }
  if not asks_in_order(first, second) { fail Wrong { kind, what: "call of the closure" } }
  if not refuses_long_power(a) { fail Wrong { kind, what: "limit on a power" } }
  if not finds_roots(a, b) { fail Wrong { kind, what: "root" } }
  if not finds_conjugates(a, b) { fail Wrong { kind, what: "conjugate" } }
  if not starts_elsewhere(a, b) { fail Wrong { kind, what: "start" } }
  if not folds(a, b) { fail Wrong { kind, what: "subgroup" } }
  if not finds_recipes(a, b) { fail Wrong { kind, what: "recipe" } }
  if not refuses_long_recipe(a) { fail Wrong { kind, what: "limit on a recipe" } }
  if not finds_relations(a, b) { fail Wrong { kind, what: "relation" } }
  Console.print(kind)
}

// Not every symbol can be printed, so that's only tried here.
pub fn try_shown_symbols<S: Key + Copy + Owned + Shown>(kind: Str, first: S, second: S) {
  word = Word<S>.of([:forward(first), :backward(second), :forward(first)])
  if "{word}" != "{first} {second}⁻¹ {first}" { fail Wrong { kind, what: "text" } }
  try_symbols(kind, first, second)
}
