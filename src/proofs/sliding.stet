// What stays true while a diagram is folded, and why that ends.

part of sliding

// No arc has been lost track of. One bridge may be out of the queue, while its ends are merged.
spec fn Sliding.is_tidy(self, merging: Size?) -> Bool {
  @is_indexed()
    and (if merging is some(index) {
      index < @diagram.arcs.size and @diagram.arcs[index].role is :bridge
    })
    and (every bridge in @bridges.items() { bridge.index < @diagram.arcs.size })
    and every index, arc in @diagram.arcs {
      @bridges.items().count(bridge => bridge.index == index)
        == if arc.role is :bridge and merging != index { 1 } else { 0 }
    }
}

// Every arc is listed at its ends, and every step is waiting or else is filed at both of them.
spec fn Sliding.is_indexed(self) -> Bool {
  @touching.size == @diagram.vertex_count
    and are_listed(@diagram.arcs, @touching)
    and (every index in @waiting { index < @diagram.arcs.size })
    and (every _, index in @exits { index < @diagram.arcs.size })
    and every index, arc in @diagram.arcs { @waiting.has(index) or @is_filed(arc, index) }
}

spec fn Sliding.is_filed(self, arc: Arc, index: Size) -> Bool {
  :step(move) = arc.role else return true
  @exits.get((arc.from, move)) == index and @exits.get((arc.to, move.opposite())) == index
}

spec fn are_listed(arcs: [Arc], touching: [List<Size>]) -> Bool {
  (every listed in touching {
    every index in listed { index < arcs.size }
  })
    and every index, arc in arcs {
      arc.from < touching.size
        and arc.to < touching.size
        and if arc.is_live() {
          touching[arc.from].has(index) and touching[arc.to].has(index)
        }
    }
}

// It's the same fold, and is no further from its end.
spec fn Sliding.follows(self, before: Sliding) -> Bool {
  @diagram.is_version_of(before.diagram)
    and work_left(@diagram.arcs) <= work_left(before.diagram.arcs)
}

// A step can become a bridge and then be retired, but no arc ever goes back.
spec fn stages_left(arc: Arc) -> Int {
  match arc.role {
    :step(_) => 2
    :bridge => 1
    :relation | :spent => 0
  }
}

spec fn work_left(arcs: [Arc]) -> Int {
  opaque

  claim result >= 0

  arcs.sum(arc => stages_left(arc))
}

proof fn work_changes(arcs: [Arc], index: Size, arc: Arc) {
  require index < arcs.size
  claim work_left(arcs.with_item_at(index, arc))
    == work_left(arcs) - stages_left(arcs[index]) + stages_left(arc)
}

// How many bridges have changed since they were queued.
spec fn Sliding.stale_count(self) -> Int { stale_among(@bridges.items(), @diagram) }

spec fn stale_among(bridges: [Bridge], now: Diagram) -> Int {
  opaque

  claim result >= 0

  bridges.count(bridge => not bridge.is_fresh(now))
}

spec fn Bridge.is_fresh(self, now: Diagram) -> Bool {
  @index < now.arcs.size and now.table.has_working(now.arcs[@index].piece, @working)
}

proof fn one_more_bridge(fewer: [Bridge], bridge: Bridge, more: [Bridge], now: Diagram) {
  require is_permutation(more, fewer + [bridge])
  claim stale_among(more, now) == stale_among(fewer, now) + if bridge.is_fresh(now) { 0 } else { 1 }
}
