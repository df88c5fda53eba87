// Lemmas about a flower's paths.

part of flower

pub proof fn still_leads_to<S: Key + Copy + Owned>(
  before: [Edge<Move<S>>],
  after: [Edge<Move<S>>],
  moves: [Move<S>],
  vertex: Size,
) {
  require leads_to(before, moves, vertex), every edge in before { after.has(edge) }
  decreases moves.size
  claim leads_to(after, moves, vertex)

  if moves.size > 0 {
    start = moves[..moves.size - 1]
    prove every edge in before {
      if leads_to(before, start, edge.from) { leads_to(after, start, edge.from) }
    } by {
      still_leads_to(before, after, start, edge.from)
    }
  }
}
