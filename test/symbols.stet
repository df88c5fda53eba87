// Makes every public call with each kind of symbol, since generic code is checked again for each
// type that it's given. test/release_every_call.sh also releases this as a program of its own.

must not panic
must terminate

import freegroup { Word }
import ./support/every_call { Post, Turn, try_shown_symbols }

fn main() {
  try_shown_symbols<Int>("Int", Int.min_value(), Int.max_value())
  try_shown_symbols<Char>("Char", 'a', 'é')
  try_shown_symbols<Text>("Text", "", "north")
  try_shown_symbols<Turn>("variant", :wait, :twist(90))
  try_shown_symbols("record", Post { name: "oak", height: 9 }, Post { name: "oak", height: 1 })

  // As symbols, a word and its inverse have nothing to do with each other.
  north = Word<Text>.single("north")
  try_shown_symbols("word", north, north.inverse())
}
