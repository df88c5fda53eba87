// Lemmas about the number of groups, whose fall shows that a fold ends.

part of folding

proof fn same_groups_same_count<L: Key + Copy + Owned>(before: Folding<L>, after: Folding<L>) {
  require after.exits.size == before.exits.size
  require every vertex in 0..before.exits.size { after.group(vertex) == before.group(vertex) }
  claim after.group_count() == before.group_count()
}

proof fn one_group_fewer<L: Key + Copy + Owned>(before: Folding<L>, after: Folding<L>, gone: Size) {
  require after.exits.size == before.exits.size, gone < before.exits.size
  require before.group(gone) == gone
  require every vertex in 0..before.exits.size {
    (after.group(vertex) == vertex) == (before.group(vertex) == vertex and vertex != gone)
  }

  claim after.group_count() == before.group_count() - 1

  count_differs_at(
    range_list(0, before.exits.size),
    gone,
    vertex => before.group(vertex) == vertex,
    vertex => after.group(vertex) == vertex,
  )
}
