// What the scripts that time large inputs share.

import freegroup { Word }
import random

pub const size = 1_000_000

// The slowest case takes a few seconds, so this leaves room for a slow or busy machine.
const time_limit = 30s

pub fn symbol(number: Int) -> Word<Int> { Word.single(number) }

pub fn random_word(edit rng: random.Rng, count: Size) -> Word<Int> {
  var word = Word<Int>.empty()
  while word.size() < count {
    word.push(if rng.below(2) == 0 { :forward(rng.below(3)) } else { :backward(rng.below(3)) })
  }

  word
}

pub data NotGiven { position: Int }

pub fn gives(given: [Word<Int>], recipe: Word<Int>, target: Word<Int>) -> Bool {
  // The claim on `substitute` is proved for this closure too, which needs it not to panic.
  recipe.substitute(position => given.get(position) else fail NotGiven { position }) == target
}

pub fn time_case<E>(name: Str, is_right: fn() -> Bool fails E) {
  start = Clock.monotonic()
  if not is_right() { panic("a wrong answer in: {name}") }
  taken = Clock.monotonic() - start
  Console.print("{name}: {taken.ms()} ms")
  if taken > time_limit { panic("too slow: {name}") }
}
