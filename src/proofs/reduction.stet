// Lemmas about cancellation.

part of reduction

pub proof fn reduced_stays<S: Key + Copy + Owned>(moves: [Move<S>]) {
  require is_reduced(moves)
  claim reduced(moves) == moves

  if moves.size > 0 { reduced_stays(moves[..moves.size - 1]) }
}
