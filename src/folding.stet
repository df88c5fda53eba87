// Stallings folding. Whenever two edges leave the same vertex with the same label, their far ends
// are merged, until no label leaves a choice of where to go.

part proofs/folding

import graph { UnionFind }

// The most vertices that a UnionFind can hold. Folding that many would take hundreds of gigabytes.
const max_vertices = 1 << 32

pub data Edge<L: Key + Copy + Owned> { from: Size, label: L, to: Size }

// Returns, for each vertex, the lowest one that it's merged with. For n edges, it takes O(n log n)
// steps, since a merge only looks again at the edges of the side that has fewer.
pub fn fold<L: Key + Copy + Owned>(vertex_count: Size, edges: [Edge<L>]) -> List<Size> {
  // As a `proved require`, this would have to be proved again by every program that uses the
  // package.
  require every edge in edges { edge.from < vertex_count and edge.to < vertex_count }

  claim never panics
  claim result.size == vertex_count and every vertex, group in result { group <= vertex }
  claim is_folded(edges, result)

  // It only merges vertices that have to be merged.
  claim every other: List<Size> {
    if other.size == vertex_count and is_folded(edges, other) {
      every vertex, group in result { other[vertex] == other[group] }
    }
  }

  if vertex_count > max_vertices { too_many_vertices() }
  var folding = Folding<L> {
    groups: UnionFind.new(),
    exits: List.filled(vertex_count, Map<L, Size>()),
    waiting: List.filled_by(edges.size, index => Size(index)),
    stand_ins: proof_only(List.filled_by(edges.size, index => Size(index))),
  }

  while not folding.waiting.is_empty() {
    invariant folding.exits.size == vertex_count and folding.is_filed(edges)
    invariant folding.loses_no_edge(edges) and folding.is_forced(edges)
    decreases (folding.group_count(), folding.waiting.size)

    folding.settle_next(edges)
  }

  groups = folding.groups.labels(vertex_count)

  // Nothing waits, so every edge is parallel to its group's one exit for its label.
  proof settled_is_folded(folding, edges, groups)
  groups
}

// This stops as a full List or Map does. `never panics` doesn't count that, so it has a function to
// itself, for a claim to say when it's called.
pub fn too_many_vertices() -> never { out_of_memory() }

pub spec fn is_graph<L: Key + Copy + Owned>(vertex_count: Int, edges: [Edge<L>]) -> Bool {
  every edge in edges { edge.from < vertex_count and edge.to < vertex_count }
}

// With each vertex put in a group, edges that leave one group with one label all reach one group.
pub spec fn is_folded<L: Key + Copy + Owned>(edges: [Edge<L>], groups: [Size]) -> Bool {
  is_graph(groups.size, edges) and every a in edges {
    every b in edges {
      if groups[a.from] == groups[b.from] and a.label == b.label { groups[a.to] == groups[b.to] }
    }
  }
}

// A fold that's under way. It names a group by its lowest vertex, and an edge by its index.
type Folding<L: Key + Copy + Owned> {
  groups: UnionFind,
  // The edge that each group has settled on for each label.
  exits: List<Map<L, Size>>,
  waiting: List<Size>,
  // The edge that each one has been folded into, which at first is itself.
  stand_ins: ProofOnly<List<Size>>,
}

// Makes a waiting edge its group's exit, or folds it into the exit that already has its label.
fn Folding.settle_next(edit self, edges: [Edge<L>]) {
  require not @waiting.is_empty()
  proved require @is_filed(edges) and @loses_no_edge(edges) and @is_forced(edges)
  claim never panics
  claim @exits.size == old @exits.size
  claim @is_filed(edges) and @loses_no_edge(edges) and @is_forced(edges)
  claim @group_count() < (old self).group_count()
    or (@group_count() == (old self).group_count() and @waiting.size < old @waiting.size)

  index = @waiting.pop() else never
  edge = edges[index]
  from = @groups.find(edge.from)
  twin = @exits[from].get(edge.label) else {
    @exits[from][edge.label] = index

    // Nothing is merged.
    proof same_groups_same_count(old self, self)
    return
  }

  // The twin leaves the same group with the same label, so every fold merges their far ends.
  prove twin < edges.size and edges[twin].label == edge.label and @group(edges[twin].from) == from
  prove every other: List<Size> {
    if other.size == @exits.size and is_folded(edges, other) {
      other[edge.to] == other[edges[twin].to]
    }
  }

  prove @is_forced(edges)

  // Looking a group up changes no group.
  proof same_groups_same_count(old self, self)
  prove every held in 0..edges.size {
    if held != index and (old self).holds(edges[held], held) { @holds(edges[held], held) }
  }

  prove @holds(edges[twin], twin)

  @merge(edge.to, edges[twin].to, edges)

  // A merge never splits a group.
  prove every a in 0..@exits.size {
    every b in 0..@exits.size {
      if (old self).group(a) == (old self).group(b) { @group(a) == @group(b) }
    }
  }

  // The twin can now stand in for this edge, which needn't be held any longer.
  prove @are_parallel(edges[twin], edge)
  prove every at, stand_in in @stand_ins { @are_parallel(edges[stand_in], edges[at]) }
  @stand_ins =
    proof_only(@stand_ins.map(stand_in => if stand_in == index { twin } else { stand_in }))
}

// Joins two vertices' groups. The exits of the one that has fewer go back to wait.
fn Folding.merge(edit self, a: Size, b: Size, edges: [Edge<L>]) {
  proved require @is_filed(edges) and a < @exits.size and b < @exits.size
  claim @exits.size == old @exits.size and @stand_ins == old @stand_ins
  claim @is_filed(edges)
  claim @group_count() < (old self).group_count()
    or (@group_count() == (old self).group_count() and @waiting == old @waiting)
  claim every vertex in 0..@exits.size {
    was = (old self).group(vertex)
    @group(vertex)
      == if was == (old self).group(a) or was == (old self).group(b) {
        min((old self).group(a), (old self).group(b))
      } else {
        was
      }
  }

  claim every index in 0..edges.size {
    if (old self).holds(edges[index], index) { @holds(edges[index], index) }
  }

  (first, second) = (@groups.find(a), @groups.find(b))
  if not @groups.union(a, b) {
    // They were in one group already.
    proof same_groups_same_count(old self, self)
    return
  }

  (kept, gone) = (min(first, second), max(first, second))
  if @exits[gone].size > @exits[kept].size { @exits.swap(kept, gone) }
  @waiting.append(@exits[gone].values())
  @exits[gone] = Map()

  // `gone` named a group, and no longer does.
  proof one_group_fewer(old self, self, gone)
}

spec fn Folding.group(self, vertex: Int) -> Int { @groups.smallest_in_set(vertex) }

spec fn Folding.group_count(self) -> Int {
  opaque

  claim result >= 0

  range_list(0, @exits.size).count(vertex => @group(vertex) == vertex)
}

// Every index is in range, and every exit is under its own group and label.
spec fn Folding.is_filed(self, edges: [Edge<L>]) -> Bool {
  @exits.size <= max_vertices
    and is_graph(@exits.size, edges)
    and (every vertex in 0..@exits.size { 0 <= @group(vertex) <= vertex })
    and (every index in @waiting { index < edges.size })
    and every group, exits in @exits {
      every label, index in exits {
        index < edges.size and edges[index].label == label and @group(edges[index].from) == group
      }
    }
}

// This edge is waiting, or is an exit.
spec fn Folding.holds(self, edge: Edge<L>, index: Size) -> Bool {
  @waiting.has(index)
    or (@exits.get(@group(edge.from)) is some(exits) and exits.get(edge.label) == index)
}

spec fn Folding.are_parallel(self, a: Edge<L>, b: Edge<L>) -> Bool {
  a.label == b.label and @group(a.from) == @group(b.from) and @group(a.to) == @group(b.to)
}

// For every edge, one that's parallel to it is still held.
spec fn Folding.loses_no_edge(self, edges: [Edge<L>]) -> Bool {
  @stand_ins.size == edges.size and every index, stand_in in @stand_ins {
    stand_in < edges.size
      and @holds(edges[stand_in], stand_in)
      and @are_parallel(edges[stand_in], edges[index])
  }
}

// Every way to fold the graph makes all the merges that have been made so far.
spec fn Folding.is_forced(self, edges: [Edge<L>]) -> Bool {
  every other: List<Size> {
    if other.size == @exits.size and is_folded(edges, other) {
      every vertex in 0..other.size { other.get(@group(vertex)) == other[vertex] }
    }
  }
}
