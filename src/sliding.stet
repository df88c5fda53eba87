// Stallings folding of a diagram, by sliding its arcs along each other. Unlike in folding.stet, the
// order matters here. Every order gives the same graph, but some give far longer recipes.

part proofs/sliding

import ./diagram { Arc, Diagram, is_folded }
import ./flower { center }
import ./reduction { Move }

// Leaves no bridges, and no two steps that make the same move from the same vertex.
internal fn fold(take unfolded: Diagram) -> Diagram {
  proved require every arc in unfolded.arcs { arc.role is :step(_) }
  claim never panics
  claim terminates
  claim is_folded(result.arcs) and result.is_version_of(old unfolded)

  var sliding = Sliding {
    touching: arcs_by_vertex(unfolded),
    waiting: List.filled_by(unfolded.arcs.size, index => Size(index)).reversed(),
    diagram: unfolded,
    exits: Map(),
    bridges: Heap(),
  }

  while not (sliding.waiting.is_empty() and sliding.bridges.is_empty()) {
    invariant sliding.is_tidy(none) and sliding.diagram.is_version_of(old unfolded)
    decreases (work_left(sliding.diagram.arcs), sliding.waiting.size, sliding.stale_count())

    if sliding.waiting.is_empty() { sliding.settle_shortest() } else { sliding.file_next() }
  }

  sliding.diagram
}

fn arcs_by_vertex(unfolded: Diagram) -> List<List<Size>> {
  claim never panics
  claim result.size == unfolded.vertex_count and are_listed(unfolded.arcs, result)

  var touching = List.filled(unfolded.vertex_count, List<Size>())
  for index, arc in unfolded.arcs {
    touching[arc.from].push(index)
    touching[arc.to].push(index)
  }

  touching
}

// A fold that's under way. It names an arc by its index.
type Sliding {
  diagram: Diagram,
  // The arcs at each vertex. Some may have slid away since, or been retired.
  touching: List<List<Size>>,
  // The step that each vertex has settled on for each move. Some may have become bridges since.
  exits: Map<(Size, Move<Int>), Size>,
  // The steps that have yet to be compared with the exits at their ends.
  waiting: List<Size>,
  bridges: Heap<Bridge>,
}

// A bridge, and how long its piece was when it was queued.
type Bridge { index: Size, working: Int }

fn is_shorter(a: Bridge, b: Bridge) -> Bool { (a.working, a.index) < (b.working, b.index) }

// Files a waiting step at both of its ends.
fn Sliding.file_next(edit self) {
  proved require @is_tidy(none) and not @waiting.is_empty()
  claim never panics
  claim @is_tidy(none) and @follows(old self) and @waiting.size < old @waiting.size

  index = @waiting[@waiting.size - 1]
  @file_start(index)
  @flip(index)
  @file_start(index)
  _ = @waiting.pop()
}

// Makes a step an exit of its start. If a twin is there already, it becomes a bridge between their
// far ends instead.
fn Sliding.file_start(edit self, index: Size) {
  proved require @is_tidy(none) and @waiting.has(index)
  claim never panics
  claim @is_tidy(none) and @follows(old self) and @waiting == old @waiting
  claim if @diagram.arcs[index].role is :step(made) {
    identical(@diagram.arcs[index], (old @diagram).arcs[index])
      and @exits.get((@diagram.arcs[index].from, made)) == index
      and @exits.get((@diagram.arcs[index].to, made.inverse()))
        == (old @exits).get((@diagram.arcs[index].to, made.inverse()))
  }

  :step(move) = @diagram.arcs[index].role else return
  from = @diagram.arcs[index].from
  if @exits.get((from, move)) is some(twin)
      and twin != index
      and @diagram.arcs[twin].is_exit(from, move) {
    @fold_into(index, twin, move)
  } else {
    @exits[(from, move)] = index
  }
}

fn Sliding.fold_into(edit self, index: Size, twin: Size, move: Move<Int>) {
  proved require @is_tidy(none)
    and index < @diagram.arcs.size
    and twin < @diagram.arcs.size
    and twin != index
  spec arc = (old @diagram).arcs[index]
  spec rail = (old @diagram).arcs[twin]
  proved require arc.role == :step(move)
    and if rail.role == :step(move) {
      rail.from == arc.from
    } else {
      rail.role == :step(move.opposite()) and rail.to == arc.from
    }

  claim never panics
  claim @is_tidy(none) and @follows(old self) and @waiting == old @waiting
  claim @diagram.arcs[index].role is :bridge

  if @diagram.arcs[twin].role != :step(move) { @flip(twin) }
  @flip(index)
  @slide(index, twin)
  @queue(index)
}

// Merges the ends of the shortest bridge, since its piece is joined to every arc that crosses it.
fn Sliding.settle_shortest(edit self) {
  proved require @is_tidy(none) and @bridges.size > 0
  claim never panics
  claim @is_tidy(none) and @follows(old self)
  claim work_left(@diagram.arcs) < work_left((old @diagram).arcs)
    or (@waiting == old @waiting and @stale_count() < (old self).stale_count())

  bridge = @take_shortest()
  if @is_unchanged(bridge) {
    @merge_ends(bridge.index)
  } else {
    // It has crossed other bridges while it waited, so it may no longer be the shortest.
    @queue(bridge.index)
  }
}

fn Sliding.take_shortest(edit self) -> Bridge {
  proved require @is_tidy(none) and @bridges.size > 0
  claim never panics
  claim @is_tidy(result.index) and identical(@diagram, old @diagram) and @waiting == old @waiting
  claim result.is_fresh(@diagram) or @stale_count() < (old self).stale_count()

  bridge = @bridges.pop(is_shorter) else never
  proof one_more_bridge(@bridges.items(), bridge, (old @bridges).items(), @diagram)
  bridge
}

fn Sliding.is_unchanged(self, bridge: Bridge) -> Bool {
  proved require bridge.index < @diagram.arcs.size
  claim never panics
  claim result == bridge.is_fresh(@diagram)

  @working(bridge.index) == bridge.working
}

fn Sliding.merge_ends(edit self, bridge: Size) {
  proved require @is_tidy(bridge)
  claim never panics
  claim @is_tidy(none) and @follows(old self)
  claim work_left(@diagram.arcs) < work_left((old @diagram).arcs)

  // The end that has fewer arcs gives them up, but the center always stays.
  (from, to) = (@diagram.arcs[bridge].from, @diagram.arcs[bridge].to)
  if from == center or (to != center and @touching[from].size > @touching[to].size) {
    @flip(bridge)
  }

  gone = @diagram.arcs[bridge].from
  if from != to { @clear_start(bridge) }
  spec before = @diagram.arcs
  @diagram.retire(bridge)
  proof work_changes(before, bridge, @diagram.arcs[bridge])
  if from != to { @touching[gone] = [] }
}

// Slides every other arc at a bridge's start across it.
fn Sliding.clear_start(edit self, bridge: Size) {
  proved require @is_tidy(bridge) and @diagram.arcs[bridge].from != @diagram.arcs[bridge].to
  claim never panics
  claim @is_tidy(bridge) and @follows(old self)
  claim identical(@diagram.arcs[bridge], (old @diagram).arcs[bridge])
  claim every at, arc in @diagram.arcs {
    at == bridge or not arc.touches(@diagram.arcs[bridge].from)
  }

  gone = @diagram.arcs[bridge].from
  leaving = copy @touching[gone]
  for done, index in leaving {
    invariant identical(@diagram.arcs[bridge], (old @diagram).arcs[bridge])
    invariant every at, arc in @diagram.arcs {
      at == bridge or not arc.touches(gone) or leaving[done..].has(at)
    }

    if index == bridge { continue }
    @cross(index, bridge)
    @flip(index)
    @cross(index, bridge)
  }
}

// Slides an arc's far end across a bridge, if it's at the bridge's start.
fn Sliding.cross(edit self, index: Size, bridge: Size) {
  proved require @is_tidy(bridge) and @diagram.arcs[bridge].from != @diagram.arcs[bridge].to
  proved require index < @diagram.arcs.size and index != bridge
  claim never panics
  claim @is_tidy(bridge) and @follows(old self)
  claim identical(@diagram.arcs, (old @diagram).arcs.with_item_at(index, @diagram.arcs[index]))
  claim @diagram.arcs[index].from == (old @diagram).arcs[index].from
  claim not @diagram.arcs[index].is_live() or @diagram.arcs[index].to != @diagram.arcs[bridge].from

  arc = @diagram.arcs[index]
  if arc.role is :relation | :spent or arc.to != @diagram.arcs[bridge].from { return }
  @waiting.push(index)
  @slide(index, bridge)
}

fn Sliding.flip(edit self, index: Size) {
  proved require @is_indexed() and index < @diagram.arcs.size
  claim never panics
  claim @is_indexed() and @follows(old self)
  claim identical(
    @diagram.arcs,
    (old @diagram).arcs.with_item_at(index, (old @diagram).arcs[index].flipped()),
  )

  @diagram.flip(index)
}

fn Sliding.slide(edit self, index: Size, along: Size) {
  proved require @is_indexed()
    and index < @diagram.arcs.size
    and along < @diagram.arcs.size
    and index != along
  proved require @diagram.arcs[index].can_slide(@diagram.arcs[along])
  proved require @diagram.arcs[along].role is not :bridge or @waiting.has(index)
  claim never panics
  claim @is_indexed() and @follows(old self)
  claim identical(@diagram.arcs, (old @diagram).arcs.with_item_at(index, @diagram.arcs[index]))
  claim @diagram.arcs[index].is_slid((old @diagram).arcs[index], (old @diagram).arcs[along])

  @diagram.slide(index, along)
  @touching[@diagram.arcs[index].to].push(index)
}

fn Sliding.queue(edit self, index: Size) {
  proved require @is_tidy(index)
  claim never panics
  claim @is_tidy(none) and @stale_count() == (old self).stale_count()
  claim identical(@diagram, old @diagram) and @waiting == old @waiting

  bridge = Bridge { index, working: @working(index) }
  @bridges.push(bridge, is_shorter)
  proof one_more_bridge((old @bridges).items(), bridge, @bridges.items(), @diagram)
}

fn Sliding.working(self, index: Size) -> Int { @diagram.table.working(@diagram.arcs[index].piece) }
