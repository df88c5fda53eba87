import freegroup { Subgroup }
import random
import ./model { Letter }
import ./notation { word }

fn subgroup(given: [Text]) -> Subgroup<Char> { Subgroup.of(given.map(letters => word(letters))) }

test "a target may be shorter than every given word" {
  expect subgroup(["aaaaa", "aaa"]).has(word("a"))
  expect subgroup(["ab", "abb"]).has(word("BAba"))
}

test "a target has to come back to where it started" {
  evens = subgroup(["aaaaaa", "aaaa"])
  expect evens.has(word("AA"))
  expect not evens.has(word("aaa"))
}

test "a symbol that no given word has can't be built" {
  expect not subgroup(["a", "b"]).has(word("acb"))
}

test "a given word can't be started elsewhere" {
  expect not subgroup(["ab"]).has(word("ba"))
  expect not subgroup(["abA"]).has(word("b"))
}

test "with nothing to build from, only the empty word is accepted" {
  trivial = subgroup(List.filled(each(0, 2), ""))
  expect trivial.has(word(""))
  expect not trivial.has(word("a"))
}

test "every pair of short words accepts just what multiplying out finds" {
  short = model.words("aAbB", 3).filter(letters => letters <= model.undo(letters))
  targets = model.words("aAbB", 3)
  for at, first in short {
    for second in short[at..] {
      built = subgroup([first, second])

      // Some of these targets can only be reached by way of six letters.
      products = model.products([first, second], 6)
      for target in targets { expect built.has(word(target)) == products.has(target) }
    }
  }
}

test "empty and repeated words change nothing" (drawn: [List<Letter>; 2]) {
  (first, second) = (model.spell(drawn[0]), model.spell(drawn[1]))
  plain = subgroup([first, second])
  padded = subgroup(["", first, first, "", second, model.undo(first), second, ""])
  for target in model.words("aAbBcC", 2) + [first, second, second + model.undo(first)] {
    expect padded.has(word(target)) == plain.has(word(target))
  }
}

type Pick = Int where 0 <= it < 3

test "every product is accepted" (drawn: [List<Letter>; 3], factors: List<(Pick, Bool)>) {
  given = drawn.map(letters => model.spell(letters))
  var product = ""
  for (pick, is_undone) in factors {
    product += if is_undone { model.undo(given[pick]) } else { given[pick] }
  }

  expect subgroup(given).has(word(product))
}

// Each of a, b and c shuffles some cups. This is where the letters take a ball from the first cup.
fn cup_after(shuffles: [List<Int>], letters: Str) -> Int {
  var cup = 0
  for letter in letters.bytes {
    shuffle = shuffles[letter.lower_ascii() - 'a']
    cup = if letter is 'a'..='z' {
      shuffle[cup]
    } else {
      shuffle.find(cup) else panic("a lost cup")
    }
  }

  cup
}

// By Schreier's lemma, these generate exactly the words that bring the ball back to the first cup.
fn round_trips(shuffles: [List<Int>]) -> List<Text> {
  var routes = Map<Int, Text>(), waiting: List<Text> = [""], trips = List<Text>()
  while waiting.pop() is some(route) {
    cup = cup_after(shuffles, route)
    if routes.get(cup) is some(known) {
      trips.push(route + model.undo(known))
    } else {
      routes[cup] = route
      for letter in ["a", "b", "c"] { waiting.push(route + letter) }
    }
  }

  trips
}

test "a long target is judged as a shell game judges it" (seed: u64, drawn: List<Letter>) {
  var rng = random.new(seed)
  var shuffles = List.filled(3, List.filled_by(1 + rng.below(5), cup => Int(cup)))
  for edit shuffle in shuffles { rng.shuffle(edit shuffle) }

  // Multiplying one word by another leaves the subgroup as it was, with more to fold.
  var given = round_trips(shuffles)
  for at in 1..given.size { given[at] += given[rng.below(at)] }

  target = model.spell(drawn)
  expect subgroup(given).has(word(target)) == (cup_after(shuffles, target) == 0)
}
