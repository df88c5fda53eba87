// A slow and obvious free group on text, which calls nothing in the package. A lowercase letter is
// a move, and its capital undoes it.

pub fn opposite(letter: u8) -> u8 { letter ^ 0x20 }

// Crosses out one pair at a time. It starts from the right, since the package starts from the left.
pub fn cancel(letters: Str) -> Text {
  for at in reverse 1..letters.size {
    if letters[at] == opposite(letters[at - 1]) {
      return cancel(letters[..at - 1] + letters[at + 1..])
    }
  }

  letters
}

// Every text of at most max_size of these letters, shortest first.
pub fn texts(letters: Str, max_size: Int) -> List<Text> {
  if max_size == 0 { return [""] }
  var all: List<Text> = [""]
  for start in texts(letters, max_size - 1) {
    for letter in letters.chars { all.push("{start}{letter}") }
  }

  all
}
