# Notes

## Open questions
- Does "the same loop started elsewhere" mean only a rotation of the moves? It's taken to mean conjugacy, which SPEC.md's summary names. So the new start may also be off the loop: `c a b c⁻¹` is the same loop as `b a`. A loop that's run backward is a different one.
- Should printing show where a symbol begins and ends? SPEC.md doesn't say, so symbols print as they are. With words as symbols, undoing the one symbol `a b` prints as `a b⁻¹`, and so does the one symbol `a b⁻¹`. Parentheses, as in `(a b)⁻¹`, would tell them apart, but would also change how a Text with a space or a record prints.
- Should `power` have a smaller limit by default? It has none short of what a List can hold, so `power(1 << 40)` stops the program as out of memory, unless the caller passes `max_size`. A smaller default would fail with `TooLong` there, but would also refuse some powers that fit.

## Rules that must always hold
1. No word that I hold has a move next to its own inverse.
2. A word times its inverse is empty.
3. Multiplying, inverting, raising to a power and substituting give what I'd get by writing all the moves out and crossing out each move that's next to its inverse. Nothing else disappears.
4. A target is accepted exactly when some product of my words and their inverses reduces to it.
5. A word's root, repeated as often as I'm told, gives the word back, and no word does that in more repeats.
6. Two words are called the same loop exactly when one is the other started elsewhere.
7. No call panics or runs forever, apart from the exceptions in README.md.
8. A program that adds the package can be released, with any kind of symbol that README.md names, and whether or not it has claims of its own, or says `must terminate` or `must not panic`. The one exception is `must not panic` with recursive symbols.

## Other rules
- The empty word can be built from any words, even from none. Empty and repeated words may be given, and change nothing.
- The path that `conjugator_to` returns may not be the shortest. From a word to itself, it's empty.
- `substitute` replaces all symbols at once, and nothing within their images. It calls the closure for each move in order, and passes on its first failure.
