import ./drawing { DrawnMove, word_of }
import ./flower { Flower }
import ./folding
import ./word { Word }

test "a square and a cube fold to one step and one relation" {
  a = Word<Int>.single(7)
  given = [a.power(2), a.power(3)]
  folded = fold(Diagram.of(given))
  expect folded.arcs.count(arc => arc.role is :step(_) | :bridge) == 1
  expect folded.arcs.count(arc => arc.role is :relation) == 1
  for arc in folded.arcs {
    recipe = folded.table.write_out([arc.piece], 100) else panic("too long")
    built = recipe.substitute(position => given[position])
    if arc.role is :step(move) { expect built.moves == [move] }
    if arc.role is :relation { expect built.is_empty() and not recipe.is_empty() }
  }
}

test "it leaves as many steps as the plain fold" (drawn: List<List<DrawnMove>>) {
  given = drawn.map(moves => word_of(moves))
  petals = Flower.of(given)
  groups = folding.fold(petals.vertex_count, petals.edges)
  exits = Set.of(petals.edges.map(edge => (groups[edge.from], edge.label)))
  expect 2 * fold(Diagram.of(given)).arcs.count(arc => arc.role is :step(_) | :bridge) == exits.size
}
