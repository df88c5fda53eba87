// Stallings folding of a diagram, by sliding its arcs along each other. Unlike in folding.stet, the
// order matters here. Every order gives the same graph, but some give far longer recipes.

import ./diagram { Diagram }
import ./flower { center }
import ./reduction { Move }

// Leaves no bridges, and no two steps that make the same move from the same vertex.
pub fn fold(take diagram: Diagram) -> Diagram {
  var touching = List.filled(diagram.vertex_count, List<Size>())
  for index, arc in diagram.arcs {
    touching[arc.from].push(index)
    touching[arc.to].push(index)
  }

  waiting = List.filled_by(diagram.arcs.size, index => Size(diagram.arcs.size - 1 - index))
  var sliding = Sliding { diagram, touching, exits: Map(), waiting, bridges: Heap() }
  loop {
    if sliding.waiting.pop() is some(index) {
      sliding.file_start(index)
      sliding.diagram.flip(index)
      sliding.file_start(index)
    } else if sliding.bridges.pop(is_shorter) is some(bridge) {
      sliding.settle(bridge)
    } else {
      return sliding.diagram
    }
  }
}

// A fold that's under way. It names an arc by its index.
type Sliding {
  diagram: Diagram,
  // The arcs at each vertex. Some may have slid away since, or been retired.
  touching: List<List<Size>>,
  // The step that each vertex has settled on for each move. Some may have become bridges since.
  exits: Map<(Size, Move<Int>), Size>,
  // The steps that have yet to be compared with the exits at their ends.
  waiting: List<Size>,
  bridges: Heap<Bridge>,
}

// A bridge, and how long its piece was when it was queued.
type Bridge { index: Size, working: Int }

fn is_shorter(a: Bridge, b: Bridge) -> Bool { (a.working, a.index) < (b.working, b.index) }

fn Sliding.working(self, index: Size) -> Int { @diagram.table.working(@diagram.arcs[index].piece) }

fn Sliding.queue(edit self, index: Size) {
  @bridges.push(Bridge { index, working: @working(index) }, is_shorter)
}

// Makes a step an exit of its start. If a twin is there already, it becomes a bridge between their
// far ends instead.
fn Sliding.file_start(edit self, index: Size) {
  :step(move) = @diagram.arcs[index].role else return
  from = @diagram.arcs[index].from
  if @exits.get((from, move)) is some(twin) and twin != index and @face(twin, from, move) {
    @diagram.flip(index)
    @slide(index, twin)
    @queue(index)
  } else {
    @exits[(from, move)] = index
  }
}

// Turns an arc so that it makes this move from this vertex, and says whether it could.
fn Sliding.face(edit self, index: Size, from: Size, move: Move<Int>) -> Bool {
  if @diagram.arcs[index].role != :step(move) { @diagram.flip(index) }
  @diagram.arcs[index].role == :step(move) and @diagram.arcs[index].from == from
}

// Merges the ends of the shortest bridge, since its piece is joined to every arc that crosses it.
fn Sliding.settle(edit self, bridge: Bridge) {
  index = bridge.index

  // It has crossed other bridges while it waited, so it may no longer be the shortest.
  if @working(index) != bridge.working {
    @queue(index)
    return
  }

  // The end that has fewer arcs gives them up, but the center always stays.
  (from, to) = (@diagram.arcs[index].from, @diagram.arcs[index].to)
  if from == center or (to != center and @touching[from].size > @touching[to].size) {
    @diagram.flip(index)
  }

  if from != to { @clear_start(index) }
  @diagram.retire(index)
}

// Slides every other arc at a bridge's start across it.
fn Sliding.clear_start(edit self, bridge: Size) {
  gone = @diagram.arcs[bridge].from
  for index in replace(edit @touching[gone], []) {
    if index == bridge { continue }
    @cross(index, bridge)
    @diagram.flip(index)
    @cross(index, bridge)
  }
}

// Slides an arc's far end across a bridge, if it's at the bridge's start.
fn Sliding.cross(edit self, index: Size, bridge: Size) {
  arc = @diagram.arcs[index]
  if not arc.is_live() or arc.to != @diagram.arcs[bridge].from { return }
  @slide(index, bridge)
  @waiting.push(index)
}

fn Sliding.slide(edit self, index: Size, along: Size) {
  @diagram.slide(index, along)
  @touching[@diagram.arcs[index].to].push(index)
}
