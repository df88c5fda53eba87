import freegroup { Root }
import sim
import tasks
import ./model { Letter }
import ./notation { word }

test "a repeat is found even where cancelling has hidden it" {
  expect word("ababab").root() == Root { base: word("ab"), exponent: 3 }
  expect word("cababC").root() == Root { base: word("cabC"), exponent: 2 }
}

test "a new start changes a root's base, and not its exponent" {
  coil = word("cBABABAC")
  expect coil.root() == Root { base: word("cBAC"), exponent: 3 }
  expect coil.nth_root(2) is none
  expect coil.started_at(2) == word("ABABAB")
  expect coil.started_at(2).root() == Root { base: word("AB"), exponent: 3 }
}

test "a word that only nearly repeats is its own root" {
  nearly = word(each("a", "ababa", "abaB", "aabaa"))
  expect nearly.root() == Root { base: nearly, exponent: 1 }
}

test "the empty word has every exponent, and so no highest one" {
  expect word("").root() is none
  expect word("").nth_root(each(1, 7, Int.max_value())) == word("")
}

test "a degree has to divide the exponent" {
  expect word("baaaaaaB").nth_root(2) == word("baaaB")
  expect word("baaaaaaB").nth_root(each(4, 12, Int.max_value())) is none
}

test "a degree below 1 panics, even for the empty word" {
  sim.allow_panics(1)
  power = word(each("", "aa"))
  degree = each(0, -1, -2, Int.min_value())
  expect tasks.isolated(() => power.nth_root(degree)) fails tasks.StopReport { reason: :panic, .. }
}

test "every short word agrees with trying each base and exponent" {
  short = model.words("aAbB", 6).filter(letters => letters != "")
  var highest = Map<Text, Root<Char>>()
  for exponent in 1..=6 {
    for base in short {
      highest[model.cancel(base.repeat(exponent))] = Root { base: word(base), exponent }
    }
  }

  for letters in short { expect word(letters).root() == highest[letters] }
}

test "taking a root undoes a power" (drawn: List<Letter>) {
  base = model.spell(drawn)
  for degree in 1..=4 {
    expect word(base.repeat(degree)).nth_root(degree) == word(base)
  }
}
