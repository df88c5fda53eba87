// A slow and obvious free group on text, which calls nothing in the package. A lowercase letter is
// a move, and its capital undoes it.

pub fn opposite(letter: u8) -> u8 { letter ^ 0x20 }

// Crosses out one pair at a time. It starts from the right, since the package starts from the left.
pub fn cancel(letters: Str) -> Text {
  var left = copy letters.bytes
  for at in reverse 1..letters.size {
    if at < left.size and left[at] == opposite(left[at - 1]) { left.remove_range(at - 1, at + 1) }
  }

  left.utf8_lossy()
}

// Every text of at most max_size of these letters, shortest first.
pub fn texts(letters: Str, max_size: Int) -> List<Text> {
  if max_size == 0 { return [""] }
  var all: List<Text> = [""]
  for start in texts(letters, max_size - 1) {
    for letter in letters.chars { all.push("{start}{letter}") }
  }

  all
}

// Those of the texts in which nothing cancels.
pub fn words(letters: Str, max_size: Int) -> List<Text> {
  texts(letters, max_size).filter(text => cancel(text) == text)
}

pub fn undo(letters: Str) -> Text { letters.bytes.reversed().map(opposite).utf8_lossy() }

// Carries one letter at a time to the end, or to the front if the count is negative.
pub fn carry(letters: Str, count: Int) -> Text {
  if letters.is_empty() or count == 0 { return letters }
  if count > 0 { return carry(letters[1..] + letters[..1], count - 1) }
  last = letters.size - 1
  carry(letters[last..] + letters[..last], count + 1)
}

// Generated tests draw from these. There are few, so that moves often cancel.
pub table Letter | text: Str {
  a              | "a"
  undo_a         | "A"
  b              | "b"
  undo_b         | "B"
  c              | "c"
  undo_c         | "C"
}

pub fn spell(letters: [Letter]) -> Text { letters.map(letter => letter.text).join("") }

// Multiplies the given words out in every way that never has more than max_size letters left.
pub fn products(given: [Text], max_size: Int) -> Set<Text> {
  factors = given.flat_map(letters => [letters, undo(letters)])
  var found = Set<Text>(), waiting: List<Text> = [""]
  while waiting.pop() is some(product) {
    if product.size > max_size or found.has(product) { continue }
    found.add(product)
    for factor in factors { waiting.push(cancel(product + factor)) }
  }

  found
}

// Counts the independent loops of a graph of the given words, after merging until nothing changes.
pub fn rank(given: [Text]) -> Int {
  var edges = List<(Int, u8, Int)>()
  for letters in given {
    var from = 0
    for at, letter in letters.bytes {
      to = if at == letters.size - 1 { 0 } else { edges.size + 1 }
      edges += [(from, letter, to), (to, opposite(letter), from)]
      from = to
    }
  }

  while fork_in(edges) is some((kept, gone)) {
    for edit edge in edges {
      if edge.0 == gone { edge.0 = kept }
      if edge.2 == gone { edge.2 = kept }
    }
  }

  vertex_count = max(1, Set.of(edges.map(edge => edge.0)).size)
  Set.of(edges).size / 2 - vertex_count + 1
}

// Two vertices that one letter leads to from the same place.
fn fork_in(edges: [(Int, u8, Int)]) -> (Int, Int)? {
  var seen = Map<(Int, u8), Int>()
  for (from, letter, to) in edges {
    if seen.put((from, letter), to) is some(other) and other != to { return (other, to) }
  }

  none
}
