fn edge(from: Size, label: Char, to: Size) -> Edge<Char> { Edge { from, label, to } }

test "one merge leads to the next" {
  edges = [edge(0, 'a', 1), edge(1, 'b', 2), edge(0, 'a', 3), edge(3, 'b', 4), edge(3, 'c', 5)]
  expect fold(6, edges) == [0, 1, 2, 1, 2, 5]
}

type Vertex = Size where it < 8

test "it agrees with merging until nothing changes" (drawn: List<(Vertex, Bool, Vertex)>) {
  edges = drawn.map(((from, label, to)) => Edge { from, label, to })
  var groups = List.filled_by(8, vertex => Size(vertex))

  // Eight vertices allow at most seven merges.
  for _ in 0..7 {
    for a in edges {
      for b in edges {
        if groups[a.from] != groups[b.from] or a.label != b.label { continue }
        (low, high) = (min(groups[a.to], groups[b.to]), max(groups[a.to], groups[b.to]))
        groups = groups.map(group => if group == high { low } else { group })
      }
    }
  }

  expect fold(8, edges) == groups
}
