// Some words and their inverses, sorted so that those which start alike are together.

part proofs/factors

import ./reduction { Move, inverted }
import ./word { Word }

pub type Factors { pub readonly words: List<Word<Int>> }
  claim @words.sorted(precedes)

// The factors from `start` up to `end`, which are those that share some word's first `depth` moves.
pub data Span { start: Size, end: Size, depth: Size }

pub fn Span.size(self) -> Int { @end - @start }

pub fn Factors.of(given: [Word<Int>]) -> Factors {
  claim never panics
  claim terminates
  claim every word in given { result.has(word.moves) and result.has(inverted(word.moves)) }

  var words = given + given.map(word => word.inverse())
  proof words_can_be_sorted(words)
  words.sort_with(comes_before)
  Factors { words }
}

// The order of a dictionary.
fn comes_before(a: Word<Int>, b: Word<Int>) -> Bool {
  claim result == precedes(a, b)

  for at in 0..min(a.size(), b.size()) {
    invariant sort_keys(a.moves)[..at] == sort_keys(b.moves)[..at]

    if a.moves[at] != b.moves[at] { return sort_key(a.moves[at]) < sort_key(b.moves[at]) }
  }

  a.size() < b.size()
}

fn sort_key(move: Move<Int>) -> (Int, Bool) { (move.symbol(), move is :backward(_)) }

pub fn Factors.all(self) -> Span { Span { start: 0, end: @words.size, depth: 0 } }

// Keeps the factors that share one more of the word's moves, by binary search.
internal fn Factors.narrowed(self, span: Span, word: Word<Int>) -> Span {
  proved require span.depth < word.moves.size and @is_span_of(span, word.moves)
  claim never panics
  claim terminates
  claim @is_span_of(result, word.moves) and result.depth == span.depth + 1

  at = span.depth
  next = sort_key(word.moves[at])
  alike = @words[span.start..span.end]
  start = alike.partition_point(other => other.size() <= at or sort_key(other.moves[at]) < next)
  end = alike.partition_point(other => other.size() <= at or sort_key(other.moves[at]) <= next)
  Span { start: span.start + start, end: span.start + end, depth: at + 1 }
}

pub spec fn Factors.has(self, moves: [Move<Int>]) -> Bool {
  any word in @words { word.moves == moves }
}

pub spec fn Factors.is_span_of(self, span: Span, moves: [Move<Int>]) -> Bool {
  span.start <= span.end <= @words.size and every at, word in @words {
    (span.start <= at < span.end) == start_alike(word.moves, moves, span.depth)
  }
}

pub spec fn start_alike(a: [Move<Int>], b: [Move<Int>], depth: Int) -> Bool {
  0 <= depth <= min(a.size, b.size) and a[..depth] == b[..depth]
}
