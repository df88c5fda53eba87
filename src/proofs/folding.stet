// Why a fold ends, as its number of groups falls, and why the graph is then folded.

part of folding

proof fn same_groups_same_count<L: Key + Copy + Owned>(before: Folding<L>, after: Folding<L>) {
  require after.exits.size == before.exits.size
  require every vertex in 0..before.exits.size { after.group(vertex) == before.group(vertex) }
  claim after.group_count() == before.group_count()
}

proof fn one_group_fewer<L: Key + Copy + Owned>(before: Folding<L>, after: Folding<L>, gone: Size) {
  require after.exits.size == before.exits.size, gone < before.exits.size
  require before.group(gone) == gone
  require every vertex in 0..before.exits.size {
    (after.group(vertex) == vertex) == (before.group(vertex) == vertex and vertex != gone)
  }

  claim after.group_count() == before.group_count() - 1

  count_differs_at(
    range_list(0, before.exits.size),
    gone,
    vertex => before.group(vertex) == vertex,
    vertex => after.group(vertex) == vertex,
  )
}

proof fn settled_is_folded<L: Key + Copy + Owned>(
  folding: Folding<L>,
  edges: [Edge<L>],
  groups: [Size],
) {
  require folding.waiting.size == 0, folding.loses_no_edge(edges), is_graph(groups.size, edges)
  require every vertex, group in groups { group == folding.group(vertex) }
  claim is_folded(edges, groups)

  // Two edges that leave one group with one label have the same stand-in.
  prove every i, a in edges {
    every j, b in edges {
      if groups[a.from] == groups[b.from] and a.label == b.label { groups[a.to] == groups[b.to] }
    }
  } by {
    (first, second) = (folding.stand_ins[i], folding.stand_ins[j])

    // Each stand-in is held, and is parallel to its edge.
    prove folding.holds(edges[first], first)
      and folding.are_parallel(edges[first], a)
      and folding.holds(edges[second], second)
      and folding.are_parallel(edges[second], b)

    // Neither is waiting, so both are the group's exit for that label.
    prove first == second
  }
}
