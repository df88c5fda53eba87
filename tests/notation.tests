// Converts between the package's words and the model's text.

import freegroup { Move, Word }

pub fn word(letters: Str) -> Word<Char> { Word.of(letters.char_list().map(move_of)) }

fn move_of(letter: Char) -> Move<Char> {
  if letter is 'A'..='Z' { :backward(letter.lower_ascii()) } else { :forward(letter) }
}

pub fn letters_of(spelled: Word<Char>) -> Text { spelled.moves.map(letter_of).join("") }

fn letter_of(move: Move<Char>) -> Text {
  match move {
    :forward(symbol) => "{symbol}"
    :backward(symbol) => "{symbol}".upper_ascii()
  }
}
