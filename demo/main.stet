// A picture hangs from two nails, by a string that's wound round them. A forward move is one
// clockwise turn round a nail, and the picture falls if all the turns cancel.

import freegroup { Subgroup, Word }

type Nail = left | right

fn pull_out(nail: Nail, string: Word<Nail>) -> Word<Nail> {
  string.substitute(other => if other == nail { Word.empty() } else { Word.single(other) })
}

fn outcome(string: Word<Nail>) -> Str {
  if string.is_empty() { "falls" } else { "hangs" }
}

fn main() {
  left = Word.single(Nail.left)
  right = Word.single(Nail.right)

  trick = left.times(right).times(left.inverse()).times(right.inverse())
  Console.print("Wound as {trick}, the picture {outcome(trick)}.")
  for nail in Nail.all {
    Console.print("Without the {nail} nail, it {outcome(pull_out(nail, trick))}.")
  }

  retied = Word<Nail>.of([:forward(:right), :backward(:left), :backward(:right), :forward(:left)])
  if retied.is_conjugate_to(trick) { Console.print("{retied} is the same loop.") }

  coil = right.power(3).conjugated_by(left)
  if coil.root() is some(root) {
    Console.print("{coil} is {root.base}, {root.exponent} times.")
  }

  habits = [left.power(2), right.power(2), left.times(right)]
  windings = Subgroup.of(habits)
  for target in [trick, coil] {
    Console.print("{habits} {if windings.has(target) { "can" } else { "can't" }} make {target}.")
  }
}
